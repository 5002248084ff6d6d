#!/usr/bin/env python3
"""Checks that the chosen tool, liquid and air show in a high-contrast theme.

A page test can't force colors, so this drives Chromium itself, and reads its screenshots.
"""
import json
import os
import sys

from support import chromium

# An outline or a label covers only a little of a tile, so a mark is one that's mostly filled in.
# A ring is a line just outside a tile, and words are legible if some of their box stands out.
MEASURE = """async png => {
  const bitmap = await createImageBitmap(new Blob([Uint8Array.from(atob(png), c => c.charCodeAt())]));
  const pen = new OffscreenCanvas(bitmap.width, bitmap.height).getContext("2d");
  pen.drawImage(bitmap, 0, 0);
  const shades = (x, y, width, height) => {
    const { data } = pen.getImageData(x, y, width, height);
    return Array.from({ length: data.length / 4 }, (_, at) =>
      0.3 * data[4 * at] + 0.6 * data[4 * at + 1] + 0.1 * data[4 * at + 2]);
  };
  const share = (all, from) => all.filter(it => Math.abs(it - from) > 100).length / all.length;
  const [background] = shades(0, 0, 1, 1);
  return [...document.querySelectorAll("fieldset :is(label, button)")].map(control => {
    const { x, y, width, height } = control.getBoundingClientRect();
    const words = new Range();
    words.selectNode([...control.childNodes].find(it => it.nodeName == "#text" && it.data));
    const box = words.getBoundingClientRect();
    const ink = share(shades(box.x, box.y, box.width, box.height), background);
    return {
      name: control.textContent,
      group: control.querySelector("input")?.name,
      is_marked: share(shades(x, y, width, height), background) > 0.5,
      has_ring: share(shades(x + 10, y - 4, width - 20, 3), background) > 0.3,
      is_legible: 0.04 < ink && ink < 0.96,
    };
  });
}"""


def measure(tab):
    tab.evaluate("new Promise(done => requestAnimationFrame(() => requestAnimationFrame(done)))")
    tab.expect_soon("document.getAnimations().length == 0", "the tiles never stopped fading")
    panel = tab.evaluate("document.querySelector('.controls').getBoundingClientRect().toJSON()")
    clip = {"x": 0, "y": 0, "width": panel["right"] + 10, "height": panel["bottom"], "scale": 1}
    png = tab.call("Page.captureScreenshot", clip=clip)["data"]
    return tab.evaluate(f"({MEASURE})({json.dumps(png)})")


def expect_marks(tab, theme, chosen, focused):
    controls = measure(tab)
    everything = [it["name"] for it in controls]
    for look, expected in [("is_marked", chosen), ("has_ring", [focused]), ("is_legible", everything)]:
        found = [it["name"] for it in controls if it[look]]
        if found != expected:
            sys.exit(f"failed: in a {theme} theme, {look} holds of {found}, and not {expected}")


def control(name):
    return f"""[...document.querySelectorAll("fieldset :is(label, button)")]
        .find(it => it.textContent == {json.dumps(name)})"""


def press(tab, key):
    for kind in ["keyDown", "keyUp"]:
        tab.call("Input.dispatchKeyEvent", type=kind, key=key)


with chromium.open_tab(os.environ["SITE"], ["--window-size=1400,1000"]) as tab:
    tab.expect_soon("document.body.textContent.includes('Now pouring')", "the page never opened")
    for theme in ["light", "dark"]:
        tab.call("Emulation.setEmulatedMedia", features=[
            {"name": "forced-colors", "value": "active"},
            {"name": "prefers-color-scheme", "value": theme},
        ])

        # Each choice in turn, with the keyboard's focus on it.
        chosen = {"tool": "Spoon", "liquid": "Espresso", "air": "Paused"}
        for name in chosen.values():
            tab.evaluate(f"{control(name)}.click()")

        for it in measure(tab):
            if "group" in it:
                chosen[it["group"]] = it["name"]
                tab.evaluate(f"{control(it['name'])}.click()")
                tab.evaluate(f"{control(it['name'])}.control.blur()")
                tab.evaluate(f"{control(it['name'])}.control.focus({{ focusVisible: true }})")
                expect_marks(tab, theme, list(chosen.values()), it["name"])

        for name in ["Spoon", "Espresso", "Paused"]:
            tab.evaluate(f"{control(name)}.click()")

        tab.evaluate(f"{control('Wax margin')}.focus({{ focusVisible: true }})")
        expect_marks(tab, theme, ["Spoon", "Espresso", "Paused"], "Wax margin")
        for key in "5h":
            press(tab, key)

        expect_marks(tab, theme, ["Wax", "Espresso", "Hair dryer"], "Wax margin")

print("passed")
