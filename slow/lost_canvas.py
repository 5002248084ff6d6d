#!/usr/bin/env python3
"""Checks that the painting is drawn again after the browser's graphics are reset.

A page test can't wipe a canvas, so this builds the site and drives Chromium itself.
Run it from the top of the project.
"""
import subprocess
import sys

sys.path.append("test/support")
import chromium

# The canvas is lost only if it's on the GPU, so a software one stands in.
GPU_FLAGS = (
    "--enable-gpu --enable-gpu-rasterization --ignore-gpu-blocklist --use-angle=swiftshader"
    " --enable-unsafe-swiftshader"
).split()

# This reads a copy, since reading the canvas itself would move it off the GPU.
IS_ALL_DRAWN = """(() => {
  const copy = new OffscreenCanvas(paper.width, paper.height).getContext("2d");
  copy.drawImage(paper, 0, 0);
  const pixels = copy.getImageData(0, 0, paper.width, paper.height).data;
  return pixels.every((byte, at) => at % 4 != 3 || byte == 255);
})()"""

subprocess.run(["stet", "build"], check=True)
with chromium.open_tab("site/tmp/site", GPU_FLAGS) as tab:
    tab.expect_soon(IS_ALL_DRAWN, "the page never drew its sheet")
    tab.evaluate("paper.addEventListener('contextrestored', () => { window.isRestored = true })")
    tab.call("Browser.crashGpuProcess")
    tab.expect_soon("window.isRestored", "the canvas wasn't lost and restored, so nothing was tested")
    tab.expect_soon(IS_ALL_DRAWN, "some of the sheet stayed blank")

print("passed")
