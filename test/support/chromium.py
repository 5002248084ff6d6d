"""Drives Chromium over a built site, for what a page test can't do."""
import contextlib
import functools
import http.server
import itertools
import json
import signal
import subprocess
import sys
import tempfile
import threading
import time

# Chromium takes its commands on descriptor 3, and answers on 4.
CHROMIUM = (
    'exec "${CHROME_PATH:-chromium}" --headless --no-sandbox --disable-background-networking'
    ' --remote-debugging-pipe --user-data-dir="$0" "$@" 3<&0 4>&1 </dev/null >/dev/null 2>&1'
)


class Tab:
    def __init__(self, browser, address):
        self.browser, self.ids, self.session = browser, itertools.count(1), {}
        target = self.call("Target.createTarget", url=address)
        self.session = self.call("Target.attachToTarget", flatten=True, **target)

    def call(self, method, **params):
        request = {"id": next(self.ids), "method": method, "params": params, **self.session}
        self.browser.stdin.write(json.dumps(request).encode() + b"\0")
        self.browser.stdin.flush()
        while True:
            reply = json.loads(b"".join(iter(lambda: self.browser.stdout.read(1) or b"\0", b"\0")))
            if reply.get("id") == request["id"]:
                return reply["result"]

    def evaluate(self, script):
        reply = self.call("Runtime.evaluate", expression=script, awaitPromise=True, returnByValue=True)
        return reply["result"].get("value")

    def expect_soon(self, script, failure):
        deadline = time.monotonic() + 20
        while self.evaluate(script) is not True:
            if time.monotonic() > deadline:
                sys.exit(f"failed: {failure}")
            time.sleep(0.1)


@contextlib.contextmanager
def open_tab(site, flags=()):
    signal.signal(signal.SIGALRM, lambda *_: sys.exit("failed: out of time"))
    signal.alarm(300)
    files = functools.partial(http.server.SimpleHTTPRequestHandler, directory=site)
    server = http.server.ThreadingHTTPServer(("127.0.0.1", 0), files)
    threading.Thread(target=server.serve_forever, daemon=True).start()
    with tempfile.TemporaryDirectory(ignore_cleanup_errors=True) as profile:
        command = ["sh", "-c", CHROMIUM, profile, *flags]
        with subprocess.Popen(command, stdin=subprocess.PIPE, stdout=subprocess.PIPE) as browser:
            try:
                yield Tab(browser, f"http://127.0.0.1:{server.server_port}/")
            finally:
                browser.terminate()
