# Painting with Coffee Rings

A web page where you paint with spills, drips and the bottom of a cup. Each puddle holds its edge while grounds gather there, then slips inward and starts another ring. Necks dry first, and the pools that they leave finish separately.

It's written in Stet, whose pages are experimental, and has been tried only in Chromium.

    stet run --watch    # serves the page, and prints its address
    stet test           # needs Node 22.15 or later, and Chromium
    stet test --scripts # also measures a flooded sheet's memory, and tries forced colors (Python 3)
    slow/lost_canvas.py # resets Chromium's graphics, which a page test can't do
    stet prove
    stet release        # writes the site to site/dist

## Using it

- Choose a tool, a liquid and a size, and press on the paper. A spill spreads while you hold it, and thins to a neck as you drag.
- Pour into a wet puddle to change the rings that it has yet to make, or over a dry one to lift some of its grounds. Water lifts the most.
- **Wax** draws an even line with round ends, from 4 spots wide at size 1 to 60 at size 10, and **Scraper** takes wax off in the same shape. Both ignore the liquid and the air, and leave the coffee and its drying alone. Wax takes on any dry spot, and skips one that's wet as it passes. Wax that's held still doesn't take as a puddle dries under it. It shows as a cool sheen.
- No liquid lands on wax, and the grounds under it are sealed in until it's scraped off. What it keeps off is never poured. Drips and the cup land on both sides of it.
- Wax dams a spill or a spoon, which wets only the spots that it can reach from the hand's path, side by side, within its usual shape. So it fills a closed outline, leaks through a gap, and pours nothing from a hand that rests on wax. A hand that crosses wax pours on both sides, as thickly as usual. One beyond the paper counts as on the nearest spot.
- A hand that wavers on and off wax pours no fresh film. One that comes back across wax in the same stroke counts as wavering, however late.
- Where the paper's edge cuts a spill in pieces, staying inside an outline outranks landing whole.
- An edge along wax dries like any other. Scraping doesn't join the puddles that wax divided, but a later pour can.
- **Wax margin** (key m) puts ordinary wax on the outer 40 spots of all four sides, with square corners, in any air. It seals in any dry stain, and leaves the tool, liquid, size and air as they were. It's one step of Undo, and ends a stroke that's under way. Pressing again mends what was scraped off, and adds no step if the margin is whole.
- The margin goes on whole or not at all. If any spot of it is wet, the press changes nothing, and the line under the paper says why until the next stroke or step, or a press that finds it dry. Puddles farther in don't matter, though a wet one may cast a shadow on the margin.
- On a study, Wax margin stops the study and makes the sheet your own, in the same step. If the margin can go on and a painting is behind the study, it asks first. If it can't, nothing is asked and the study plays on. Replace it is refused in the same way if the margin has got wet since the question came up. Each study is wet there for a while, as Poppies is for the first four seconds of a first visit.
- **Paused** and **Hair dryer** stop and hurry the drying. On a screen 390 by 760, the three Drying choices are in view along with the whole paper. **Tips and keys** has the shortcuts, and how to paint from the keyboard.
- In a high-contrast theme, the chosen tool, liquid and air are filled with the theme's highlight color. The keyboard's focus is a ring, and Wax margin has only an outline.
- **Watch** plays one of four studies, which come out differently each time. A first visit opens on one, and touching the paper takes it over.
- **Undo** goes back up to 12 steps, including a stroke of wax or of the scraper, a margin, a fresh sheet or a study. It returns to the moment before that step, so what was wet then is wet again. That's its only limit: all 12 are kept however wet the sheet is, since each is packed. A step takes 1 to 5 MB for a dry sheet, and under 30 MB for a flooded one. Outside the browser, a flood and twelve dabs take about 280 MB in all.
- Whenever Undo or Redo leaves a study for a wet sheet of your own, the page pauses, and the line under the paper says why. That includes Redo of taking a wet study over. Every other Undo or Redo leaves the air alone.
- A stroke on your own sheet that changes no water, grounds or wax is no step, and leaves Redo alone, whatever the tool. One that starts idle and then changes something is one step, which goes back to its press. Any touch on a study still takes it over, or asks.
- **Save picture** downloads a PNG, without the wax. It's disabled while there's nothing else on the sheet.
- Wax is part of the painting. It's kept between visits and behind a study, Fresh sheet clears it, and a sheet with only wax isn't blank.
- The browser keeps one painting, from whichever tab you painted in last. It's kept after each stroke, when it stops changing, when its tab is hidden, and otherwise every five seconds, so a reload in mid-drying may go back that far. A tab's drying is kept only until you paint in another.
- The tab last painted in wins, and nothing is asked. Taking over a study counts as painting, and so does a fresh sheet, unless your own was blank already. A stroke that changes nothing doesn't count, and nor does a refused margin.
- Wet coffee comes back wet, just as it was, and nothing dries between visits. A wet painting opens on Paused, and the line under the paper says why until the air changes. A dry one opens on Room air. Paintings from before the page kept puddles open dry, and those from before it had wax open with none.
- If the kept file can't be read, the page opens on Poppies, with a notice that stays until it's closed. The file is left alone until you paint or take a fresh sheet. A file can't be read if it's cut short, if its puddles overlap, touch or are in pieces, if it has wax on a wet spot, or if it has impossible amounts. An empty one stands for no painting.
- If the browser won't hand the file over at all, it may still be sound, so it's never replaced. The notice then says that painting here won't replace it, or be kept.
- While a study, playing or finished, hides a painting that isn't blank, a press on the paper, Fresh sheet or a margin that can go on only asks "Replace your painting?" **Replace it** takes the study over, with the margin if that was asked for, or gives the fresh sheet. **Go back to it** shows the painting as it was set aside, and pauses it if it's wet. Each is one step of Undo, which Redo repeats without asking. Escape changes nothing. Fresh sheet never asks about a painting that's in view.
- For its first second, the question takes no answer from a mouse, pen or finger, and its buttons are dimmed. A press that begins in that second doesn't answer, however late it's let go. Escape works at once, and so do the buttons from the keyboard.

If much of the sheet is wet at once, or many long lines are, the page slows down and the coffee takes longer to dry. On a screen 320 wide, Save picture runs 4 pixels off the edge. A tab that's closed just as the hand lifts loses that stroke.

## The rules

The sheet is a grid of 1,120 by 840 spots, and time passes in ticks. A splash is the liquid that lands at one moment. A new puddle spreads briefly, and then its edge holds and slips by turns.

The proofs are about the functions that pour on the sheet, wax it, dry it and pack it into a file. What joins those to the page is only tested: the pointer, keys and buttons, the drawing, and the browser's storage. Undo, Redo, a fresh sheet, a study and a reload replace the whole sheet, so the rules about coffee and wax hold between those steps.

**When a puddle splits, its whole units of water and grounds are shared among the pieces, with none lost.**
- Proved of each split (`Puddle.split`): the pieces are exactly the separate pools. Each spot goes to just one of them, with its grounds. Their water adds up to the puddle's, and each one's is less than a unit away from its share by volume, which is the sum of its spots' depths.
- Proved of any sheet (`Sheet`): all the water that was poured is in a puddle or has evaporated, and all the grounds are afloat or dried. No spot is in two puddles, or twice in one, and no splash lands twice on one spot (`Splash`).
- Only tested: that a puddle is split as soon as it comes apart, and that a pour joins the puddles that it touches and no others.

**An edge lets go first where the liquid is thinnest.**
- Proved of every tick (`Sheet.dry`): each spot of a puddle that goes dry was thinner than all of that puddle's spots that stay wet, and no dry spot gets wet.
- Also proved: until its last water goes, a puddle shrinks only while its edge is slipping (`drying.dry`). Pouring into a puddle sets it spreading again (`Sheet.pour`).
- "Thinner" goes by each spot's depth, which is measured once, when its puddle stops spreading (`shape.depths`). Only tested: that it's measured well, and afresh after another pour; that edges do slip; and that necks dry first.
- A neck is narrow if it's less than about half as wide as the pools on both sides of it, and at most 80 spots wide, at any angle. Only tested: that narrow necks part at a puddle's first slip, before any other edge moves. They're tried at up to about a third of the smaller pool's width, between pools with radii from 4 to 250 spots, and at up to 80 spots between pools of radius 100. A broader waist, such as any over 80 spots wide, needn't dry first. It dries along with its pools, and may outlast one.
- Wet paper buckles, so a wide puddle can be thinnest in its middle. It may then dry from there, which opens an island with an edge of its own.

**Dried grounds move again only if a new puddle covers them.**
- Proved of every change to a sheet (`Sheet`): dried grounds leave a spot only when liquid is poured and a puddle then covers that spot.
- Proved of drying (`Sheet.dry`): it takes dried grounds from no spot, and leaves a dry spot exactly as it was.
- Proved of a pour (`Sheet.pour`): it wets all the unwaxed spots that it falls on and no others, and changes the dried grounds only there. The share that it lifts depends on the liquid and how thickly it lands (`lifted_by`), and no liquid lifts more than the same amount of water would (`water_lifts_the_most`).
- Only tested: that a pour lands under the pointer, and that at a spill's usual thickness every liquid lifts some grounds, and a weaker one more.

**A waxed spot is never wet, and its grounds never change.**
- Proved of any sheet, and of every change to one (`Sheet`): no waxed spot is in a puddle, and its dried grounds stay as they are. Pouring and drying leave the wax alone.
- Proved of the two tools (`Sheet.rub_wax`, `Sheet.scrape`): Wax takes on just the dry spots of a stroke, and the Scraper clears all of a stroke's spots. Nothing else on the sheet changes.
- Proved of a pour (`Sheet.pour`): only the liquid that misses the wax counts as poured.
- Only tested: which spots a stroke covers, and that the puddles go on drying just as they would have.

**While the hand stays inside a closed outline of wax, a spill or a spoon wets nothing outside it.**
- Proved of each splash (`dam`): if the hand's whole path is inside an outline or on wax, all that lands is inside the outline. The paper's edge may be part of the outline.
- Also proved: the splash does wet every spot within its shape that it can reach from the hand's path without crossing wax, and none outside its shape.
- Only tested: working out the path from the hand's moves, that every spill and spoon goes through `dam`, that a splash stops at wax that isn't a closed outline, and how thickly it pours beyond a line that the hand has crossed.
- A splash that covers no wax lands whole, even if the paper's edge cuts it in pieces. But a piece is kept off if wax walls it off from the hand, within the rectangle around the two. That's only tested.

**Once the margin is on, nothing that's poured afterward marks any part of it, until it's scraped off or undone.**
- Proved of the button, and of Replace it when the button has asked (`studio.obey`): if the outer 40 spots are dry, every one of them is then waxed. If any is wet, no wax is added at all.
- The margin is ordinary wax, so the proofs above keep it dry, and its grounds as they are, through every pour and tick.
- Only tested: that no tool but the Scraper takes it off, and that the page says when it didn't go on.
- The proofs are about coffee, and not pixels. Until it dries, a puddle beside any wax casts a shadow on it, up to about 6 pixels wide, in the saved picture too.

**Putting the margin on changes no water or grounds, and no wax farther in.**
- Proved (`studio.obey`): the sheet is the same but for its wax, each puddle's hold included, and so is the wax on every spot outside the margin.
- Only tested: its step of Undo, that it stops a study, that it's kept, and that the four choices stay as they were.

**A refused margin leaves Undo, Redo and the kept painting alone.**
- Proved (`studio.obey`): if any spot of the margin is wet, the button asks nothing, and changes nothing but the note that it was refused. So the sheet, the steps, a study that's playing and the painting behind it all stay. The same goes for Replace it when the button has asked, except that the question closes.
- Also proved: whatever is behind a study is never given up for a margin, unless the whole margin is then on.
- Only tested: that the page stores nothing for it.

**A stroke on your own sheet that changes nothing leaves Undo, Redo and the kept painting alone.**
- Proved (`studio.obey`, `studio.tick`): a press, move or lift that leaves the sheet as it was adds no step, leaves Redo alone, and isn't marked as an edit to keep. The same goes for a tick with no study playing, if it pours no water and changes no wax.
- Only tested: that a stroke that does change something is one step and is kept, and that the page stores nothing for one that doesn't.

**A kept painting opens as it was kept, wet or dry, with its wax.**
- Proved (`sheet_file`): if a file that this page packed opens, it gives the very same sheet, with its wax and each puddle's spots, water, grounds, depths and edge. Undo packs its steps in the same way.
- Only tested: that every painting's file does open, as do earlier pages' files; that the page keeps the latest painting; and that it shows that sheet unchanged at the next visit.

**The rules above hold for a reopened painting, whatever was in the file.**
- Proved (`Sheet.restored`): what opens is a sheet like any other, so all the proofs above apply to it, and no spot is wet twice, or both wet and waxed.
- Checked as each file opens: that each puddle is in one piece and touches no other. That check is only tested.
- A puddle that has stopped spreading keeps the depths that its file gives, since the outline that they were measured from is gone. "Thinnest" goes by those.

**Nothing replaces the painting behind a study, unless the sketcher agrees.**
- Proved (`Board`): a painting that's set aside for a study is set aside whole, and comes back the same. Meanwhile it's the painting that's packed for keeping, and not the study.
- Proved (`studio.obey`, `studio.tick`): unless it's blank, it stays set aside and unchanged as time passes, whatever is pressed, apart from Replace it, Go back to it, Undo and Redo.
- Only tested: what those four do, that Watch sets the painting aside, and that the page asks and passes on the right answer.
- Also only tested: that no click or tap that begins in the question's first second answers it. A pen, and a page too busy to hear a press at once, were only tried by hand.
- Also only tested: that a wet painting that comes back from behind a study is paused before any of it dries.
- This rule is about one tab. Painting in another tab, or taking over a study there, can replace the kept painting without a question.

The rest is only tested: that rims and tide lines form, that puddles finish drying, the tools' shapes, the drawing with its sheen, that the saved picture has no wax, the figures as they're shown, the layout on a phone, the choices' marks under forced colors as Chromium emulates them, Undo with its 12 steps and their memory, and the notice for a damaged file. The notice for a file that the browser won't hand over was only tried by hand. A downloaded PNG of a dry painting is compared with the sheet's drawing at every pixel, and one of a wet painting at a few.

It isn't proved that the page never stops with an error or hangs, and the proofs say nothing of a step that does. Indexes, overflow and each plain `require` are checked at run time, wherever the compiler couldn't show that they're safe.

## The code

It's all in site/src, and each file's tests are beside it. saved/ records the kept file's types, so run `stet accept` after changing one.

| | |
|-|-|
| The rules | sheet, puddle, drying, currents, shares, wax, dam, margin |
| Measuring a puddle | cells, chart, shape, necks, field |
| The hand | gesture, blot, splash, and score and studies for the pictures that paint themselves |
| Pixels | picture, look, sepia, sheen |
| What the page calls, as Wasm | studio, board, reading, sheet_file |
| The page | app, easel, paper, controls, actions, keys, help, question, drawer, pixels |

The page uses Stet's look, icons, menus, dialog, toasts, shortcuts and extra/undo. It leaves out extra/zoomable, since a drag on the paper has to pour and not pan, and tooltips, since the controls are labeled and a hint is always under the paper. The six tools' pictures are drawn by hand, so that they show a spill and a spoon in one style.
