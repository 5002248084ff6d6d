#!/usr/bin/env python3
"""Checks that the chosen tool, liquid and air show in a high-contrast theme.

A page test can't force colors, so this drives Chromium itself, and reads its screenshots.
"""
import json
import os
import sys
import time

from support import chromium

# For each control, the share of its pixels that stand out from the page's background. An outline
# or a label covers only a little of a tile, so one that's mostly covered can't be taken for those.
MEASURE = """async png => {
  const bitmap = await createImageBitmap(new Blob([Uint8Array.from(atob(png), c => c.charCodeAt())]));
  const pen = new OffscreenCanvas(bitmap.width, bitmap.height).getContext("2d");
  pen.drawImage(bitmap, 0, 0);
  const shades = (x, y, width, height) => {
    const { data } = pen.getImageData(x, y, width, height);
    return Array.from({ length: data.length / 4 }, (_, at) =>
      0.3 * data[4 * at] + 0.6 * data[4 * at + 1] + 0.1 * data[4 * at + 2]);
  };
  const share = (all, from) => all.filter(it => Math.abs(it - from) > 100).length / all.length;
  const [background] = shades(0, 0, 1, 1);
  return [...document.querySelectorAll("fieldset :is(label, button)")].map(control => {
    const { x, y, width, height } = control.getBoundingClientRect();
    return { name: control.textContent, cover: share(shades(x, y, width, height), background) };
  });
}"""


def measure(tab):
    time.sleep(0.2)
    tab.expect_soon("document.getAnimations().length == 0", "the tiles never stopped fading")
    png = tab.call("Page.captureScreenshot")["data"]
    return tab.evaluate(f"({MEASURE})({json.dumps(png)})")


def expect_marks(tab, theme, chosen):
    marked = [control["name"] for control in measure(tab) if control["cover"] > 0.5]
    if marked != chosen:
        sys.exit(f"failed: in a {theme} theme, {chosen} are chosen, but {marked} are marked")


def control(name):
    return f"""[...document.querySelectorAll("fieldset :is(label, button)")]
        .find(it => it.textContent == {json.dumps(name)})"""


def press(tab, key):
    for kind in ["keyDown", "keyUp"]:
        tab.call("Input.dispatchKeyEvent", type=kind, key=key)


with chromium.open_tab(os.environ["SITE"], ["--window-size=1400,1000"]) as tab:
    tab.expect_soon("document.body.textContent.includes('Now pouring')", "the page never opened")
    for theme in ["light", "dark"]:
        tab.call("Emulation.setEmulatedMedia", features=[
            {"name": "forced-colors", "value": "active"},
            {"name": "prefers-color-scheme", "value": theme},
        ])
        for name in ["Spoon", "Espresso", "Paused"]:
            tab.evaluate(f"{control(name)}.click()")

        tab.evaluate(f"{control('Wax margin')}.focus({{ focusVisible: true }})")
        expect_marks(tab, theme, ["Spoon", "Espresso", "Paused"])
        for key in "5h":
            press(tab, key)

        expect_marks(tab, theme, ["Wax", "Espresso", "Hair dryer"])

print("passed")
