# Painting with Coffee Rings

A web page where you paint with spills, drips and the bottom of a cup. Each puddle holds its edge while grounds gather there, then slips inward and starts another ring. Necks dry first, and the pools that they leave finish separately.

It's written in Stet, whose pages are experimental, and has been tried only in Chromium.

    stet run --watch    # serves the page, and prints its address
    stet test           # needs Node 22.15 or later, and Chromium
    stet prove
    stet release        # writes the site to site/dist

## Using it

- Choose a tool, a liquid and a size, and press on the paper. A spill spreads while you hold it, and thins to a neck as you drag.
- Pour into a wet puddle to change the rings that it has yet to make, or over a dry one to lift some of its grounds. Water lifts the most.
- **Paused** and **Hair dryer** stop and hurry the drying. **Tips and keys** has the shortcuts, and how to paint from the keyboard.
- **Watch** plays one of three studies, which come out differently each time. A first visit opens on one, and touching the paper takes it over.
- **Undo** goes back up to 12 steps, including a fresh sheet or a study. It returns to the moment before that step, so what was wet then dries again.
- **Save picture** downloads a PNG. The browser also keeps your latest painting, from whichever tab changed it last. Coffee that was still wet comes back as a flat stain. Just watching a study doesn't replace it.

If much of the sheet is wet at once, the page slows down and the coffee takes longer to dry.

## The rules

The sheet is a grid of 1,120 by 840 spots. The proofs are about the functions that pour on it and dry it, for every call that returns. Undo, a fresh sheet and a reload replace the whole sheet.

**When a puddle splits, its whole units of water and grounds are shared among the pieces, with none lost.**
- Proved: the pieces' water and grounds add up to the puddle's (`Puddle.split`). On any sheet, all the water that was poured is in a puddle or has evaporated, and all the grounds are afloat or dried (`Sheet`).
- Only tested: that the pieces are exactly the separate pools, and that each gets its own grounds, and water by its volume.

**An edge lets go first where the liquid is thinnest.**
- Proved: each spot that a slip lets go of is thinner than every spot that it keeps (`Puddle.let_go`).
- Only tested: that edges do slip, that they move in no other way until the last water goes, and that a neck is measured as thinner than the pools that it joins.
- Wet paper buckles, so a wide puddle can be thinnest in its middle. It then opens a dry island there, which has an edge of its own.

**Dried grounds move again only if a new puddle covers them.**
- Proved: drying never takes dried grounds from any spot (`Sheet.dry`), and a pour changes them only on the spots that it lands on (`Sheet.pour`).
- Only tested: that a pour does lift them, that it lands under the pointer, and that grounds settle only where the paper is wet.

The rest is only tested: that rims and tide lines form, that puddles finish drying, the tools' shapes, the drawing, the figures as they're shown, Undo, saving and the handlers. The downloaded PNG is checked for its size and for changing with the painting, but its pixels aren't read.

## The code

It's all in site/src, and each file's tests are beside it.

| | |
|-|-|
| The rules | sheet, puddle, drying, currents, shares |
| Measuring a puddle | cells, chart, shape, field |
| The hand | gesture, blot, splash, and score and studies for the pictures that paint themselves |
| Pixels | picture, look, sepia |
| What the page calls, as Wasm | studio, reading, sheet_file |
| The page | app, easel, paper, controls, actions, keys, help, drawer |

The page uses Stet's look, icons, menus, dialog, toasts, shortcuts and extra/undo. It leaves out extra/zoomable, since a drag on the paper has to pour and not pan, and tooltips, since the controls are labeled and a hint is always under the paper. The four tools' pictures are drawn by hand, so that they show a spill and a spoon in one style.
