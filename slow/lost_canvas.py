#!/usr/bin/env python3
"""Checks that the painting is drawn again after the browser's graphics are reset.

A page test can't wipe a canvas, so this builds the site and drives Chromium itself.
Run it from the top of the project.
"""
import functools
import http.server
import itertools
import json
import signal
import subprocess
import sys
import tempfile
import threading
import time

# The canvas is lost only if it's on the GPU, so a software one stands in. Chromium takes its
# commands on descriptor 3, and answers on 4.
CHROMIUM = (
    'exec "${CHROME_PATH:-chromium}" --headless --no-sandbox --disable-background-networking'
    ' --enable-gpu --enable-gpu-rasterization --ignore-gpu-blocklist --use-angle=swiftshader'
    ' --enable-unsafe-swiftshader --remote-debugging-pipe --user-data-dir="$0"'
    " 3<&0 4>&1 </dev/null >/dev/null 2>&1"
)

# This reads a copy, since reading the canvas itself would move it off the GPU.
IS_ALL_DRAWN = """(() => {
  const copy = new OffscreenCanvas(paper.width, paper.height).getContext("2d");
  copy.drawImage(paper, 0, 0);
  const pixels = copy.getImageData(0, 0, paper.width, paper.height).data;
  return pixels.every((byte, at) => at % 4 != 3 || byte == 255);
})()"""

ids = itertools.count(1)


def call(browser, method, session=None, **params):
    request = {"id": next(ids), "method": method, "params": params, **(session or {})}
    browser.stdin.write(json.dumps(request).encode() + b"\0")
    browser.stdin.flush()
    while True:
        reply = json.loads(b"".join(iter(lambda: browser.stdout.read(1) or b"\0", b"\0")))
        if reply.get("id") == request["id"]:
            return reply["result"]


def check(browser, address):
    tab = call(browser, "Target.createTarget", url=address)
    session = call(browser, "Target.attachToTarget", flatten=True, **tab)

    def evaluate(script):
        return call(browser, "Runtime.evaluate", session, expression=script)["result"].get("value")

    def expect_soon(script, failure):
        deadline = time.monotonic() + 20
        while evaluate(script) is not True:
            if time.monotonic() > deadline:
                sys.exit(f"failed: {failure}")
            time.sleep(0.5)

    expect_soon(IS_ALL_DRAWN, "the page never drew its sheet")
    evaluate("paper.addEventListener('contextrestored', () => { window.isRestored = true })")
    call(browser, "Browser.crashGpuProcess")
    expect_soon("window.isRestored", "the canvas wasn't lost and restored, so nothing was tested")
    expect_soon(IS_ALL_DRAWN, "some of the sheet stayed blank")


signal.signal(signal.SIGALRM, lambda *_: sys.exit("failed: out of time"))
signal.alarm(300)
subprocess.run(["stet", "build"], check=True)
files = functools.partial(http.server.SimpleHTTPRequestHandler, directory="site/tmp/site")
server = http.server.ThreadingHTTPServer(("127.0.0.1", 0), files)
threading.Thread(target=server.serve_forever, daemon=True).start()
with tempfile.TemporaryDirectory(ignore_cleanup_errors=True) as profile:
    command = ["sh", "-c", CHROMIUM, profile]
    with subprocess.Popen(command, stdin=subprocess.PIPE, stdout=subprocess.PIPE) as browser:
        try:
            check(browser, f"http://127.0.0.1:{server.server_port}/")
        finally:
            browser.terminate()

print("passed")
