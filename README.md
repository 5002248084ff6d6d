# Painting with Coffee Rings

This is a web page where you paint with spills, drips and the bottom of a cup. Each puddle holds its edge while grounds gather there, and then slips inward and starts another ring. Narrow necks dry first, and the pools that they leave finish separately. By pouring at the right time, you build a sepia picture that's made almost entirely of edges.

## Running it

The page is written in Stet, whose pages are experimental, and it has been tried only in Chromium.

    stet run --watch    # serves the page, and prints its address
    stet test           # needs Node 22.15 or later, and Chromium
    stet test --scripts # also measures a flooded sheet's memory, and tries forced colors (Python 3)
    slow/lost_canvas.py # resets Chromium's graphics, which a page test can't do
    stet prove          # proves the claims
    stet release        # writes the site to site/dist

## A first painting

1. Run `stet run --watch`, and open the address that it prints. On a first visit, the page is painting poppies by itself.
2. Press **Fresh sheet**, and choose **Paused**, so that nothing dries yet.
3. Drag **Size** all the way to the right. **Spill** and **Filter** are already chosen.
4. Click once halfway down the paper, a third of the way across. A round pool lands there.
5. Choose **Espresso**, and click at the same height, two thirds of the way across. "Wet pools" now says 2.
6. Choose **Spoon**, and drag from the middle of one pool to the middle of the other. A thin neck joins them, and "Wet pools" says 1.
7. Choose **Room air**. The neck parts after a few seconds, and each pool then shrinks by itself, and may split again.
8. In about 15 seconds, "Wet pools" says 0 and "Grounds settled" says 100%. You have two discs joined by a line. Each has a dark rim with tide lines inside it, and the right one is darker.
9. Press **Save picture** to download it as coffee-rings.png.

The rings come out differently each time. **Tips and keys** has more to try, with the shortcuts and how to paint from the keyboard.

## The rules

The sheet is a grid of 1,120 by 840 *spots*, and time passes in *ticks*. A *splash* is the liquid that lands at one moment.

### Pouring and drying

Choose a tool, a liquid and a size, and press on the paper. A spill spreads while you hold it, and thins to a neck as you drag. Pouring into a wet puddle changes the rings that it has yet to make. Pouring over a dry one lifts some of its grounds, and water lifts the most. **Paused** stops the drying, and **Hair dryer** hurries it.

A new puddle spreads briefly, and then its edge holds and slips by turns, letting go where the liquid is thinnest. "Thinnest" goes by each spot's depth, which is measured once, when the puddle stops spreading. Wet paper buckles, so a wide puddle may dry from its middle, which opens an island with an edge of its own.

A neck is narrow if it's less than about half as wide as the pools on both sides of it, and at most 80 spots wide, at any angle. A narrow neck parts at the first slip, before any other edge moves. A broader waist dries along with its pools, and may outlast one.

### Wax

**Wax** draws an even line with round ends, from 4 spots wide at size 1 to 60 at size 10, which shows as a cool sheen. **Scraper** takes wax off in the same shape. Both ignore the liquid and the air, and leave the coffee and its drying alone. Wax takes on any dry spot and skips a wet one, and if it's held still, it doesn't take as a puddle dries under it.

No liquid lands on wax, and what it keeps off is never poured. The grounds under it are sealed in until it's scraped off. An edge along wax dries like any other. Scraping doesn't join the puddles that wax divided, but a later pour can.

Drips and the cup land on both sides of wax, but wax dams a spill or a spoon. Those wet only the spots within their usual shape that they can reach from the hand's path, side by side. So they fill a closed outline, leak through a gap, and pour nothing from a hand that rests on wax. A hand beyond the paper counts as on the nearest spot.

A hand that crosses wax pours on both sides, as thickly as usual. A hand that wavers on and off it pours no fresh film, and coming back across wax in the same stroke counts as wavering, however late.

A splash that covers no wax lands whole, even if the paper's edge cuts it in pieces. But staying inside an outline comes first, so a piece is kept off if wax walls it off from the hand, within the rectangle around the two.

Wax is part of the painting. It's kept between visits and behind a study, Fresh sheet clears it, and a sheet with only wax isn't blank. **Save picture** downloads a PNG without the wax, and is disabled while there's nothing else on the sheet.

### The margin

**Wax margin** (key m) puts ordinary wax on the outer 40 spots of all four sides, with square corners, in any air. It seals in any dry stain, ends a stroke that's under way, and leaves the tool, liquid, size and air as they were. Pressing it again mends what was scraped off. On a study, it also takes the study over, in the same step of Undo.

The margin goes on whole or not at all. If any spot of it is wet, it's refused: nothing changes, nothing is asked, and a study plays on. The line under the paper says why until the next stroke or step, or a press that finds the margin dry. Replace it is refused in the same way if the margin has got wet since the question came up. Puddles farther in don't matter. Each study is wet there for a while, as Poppies is for the first four seconds of a first visit.

### Studies

**Watch** plays one of four studies, which come out differently each time, and sets your painting aside behind it. A first visit opens on one. Any touch on the paper takes the study over, which stops it and makes the sheet your own.

If a study, playing or finished, hides a painting that isn't blank, then a press on the paper, Fresh sheet or a margin that can go on only asks "Replace your painting?" Fresh sheet never asks about a painting that's in view.

- **Replace it** takes the study over, with the margin if that was asked for, or gives the fresh sheet.
- **Go back to it** shows the painting as it was set aside.
- Escape changes nothing.

For its first second, the question dims its buttons, and takes no answer from a mouse, pen or finger. A press that begins in that second doesn't answer, however late it's let go. Escape works at once, and so do the buttons from the keyboard.

### Undo

**Undo** goes back up to 12 steps, however wet the sheet is, and has no other limit. It returns to the moment before a step, so what was wet then is wet again. A step is a stroke of any tool, a margin, a fresh sheet, a study, Replace it or Go back to it. Redo repeats those last two without asking.

On your own sheet, a stroke that changes no water, grounds or wax is no step, and leaves Redo alone. The same goes for a margin that's already whole. A stroke that starts idle and then changes something is one step, which goes back to its press.

The page pauses whenever Go back to it, Undo or Redo leaves a study for a wet sheet of your own, and the line under the paper says why. That includes Redo of taking a wet study over. Every other Undo or Redo leaves the air alone.

### Keeping

The browser keeps one painting. It's stored after each stroke, when it stops changing, when its tab is hidden, and otherwise every five seconds, so a reload in mid-drying may go back that far.

Of several tabs, the one that you painted in last wins, and nothing is asked, even if another has a painting behind a study. A tab's drying is kept only until you paint in another. Taking over a study counts as painting, and so does a fresh sheet, unless your own was blank already. A stroke that changes nothing doesn't count, and nor does a refused margin.

Nothing dries between visits, so wet coffee comes back just as it was. A wet painting opens on Paused, and the line under the paper says why until the air changes. A dry one opens on Room air. Paintings from before the page kept puddles open dry, and those from before it had wax open with none.

If the kept file can't be read, the page opens on Poppies, with a notice that stays until it's closed. The file is left alone until you paint or take a fresh sheet. A file can't be read if it's cut short, if its puddles overlap, touch or are in pieces, if it has wax on a wet spot, or if it has impossible amounts. An empty one stands for no painting.

If the browser won't hand the file over at all, it may still be sound, so it's never replaced. The notice then says that painting here won't replace it, or be kept.

### Screens

On a screen 390 by 760, the three Drying choices are in view along with the whole paper. In a high-contrast theme, the chosen tool, liquid and air are filled with the theme's highlight color, the keyboard's focus is a ring, and Wax margin has only an outline.

### Limits

- If much of the sheet is wet at once, or many long lines are, the page slows down and the coffee takes longer to dry.
- Each step of Undo is packed, and takes 1 to 5 MB for a dry sheet and under 30 MB for a flooded one. Outside the browser, test/flood.stet has measured from 274 to 400 MB for a flood and twelve dabs, and usually under 290. It fails at 450.
- Until it dries, a puddle beside the margin or any other wax casts a shadow on it, up to about 6 pixels wide, in the saved picture too.
- On a screen 320 wide, Save picture runs 4 pixels off the edge.
- A tab that's closed just as the hand lifts loses that stroke.

## What's proved, and what's only tested

The proofs are about the functions that pour on the sheet, wax it, dry it and pack it into a file, and so about coffee and not pixels. What joins those to the page is only tested: the pointer, keys and buttons, the drawing, and the browser's storage. Undo, Redo, a fresh sheet, a study and a reload replace the whole sheet, so the rules about coffee and wax hold between those steps.

**When a puddle splits, its whole units of water and grounds are shared among the pieces, with none lost.** It's proved that the pieces are exactly the separate pools, and that each spot goes to just one of them, with its grounds. Their water adds up to the puddle's, and each one's is less than a unit from its share by volume, which is the sum of its spots' depths (`Puddle.split`). On any sheet, all the water that was poured is in a puddle or has evaporated, and all the grounds are afloat or dried. No spot is in two puddles or twice in one, and no splash lands twice on a spot (`Sheet`, `Splash`).

It's only tested that a puddle is split as soon as it comes apart, and that a pour joins the puddles that it touches and no others.

**An edge lets go first where the liquid is thinnest.** It's proved that in every tick, each spot that goes dry was thinner than all of its puddle's spots that stay wet, and no dry spot gets wet (`Sheet.dry`). Until its last water goes, a puddle shrinks only while its edge is slipping (`drying.dry`), and pouring into it sets it spreading again (`Sheet.pour`).

It's only tested that depths are measured well, and afresh after another pour (`shape.depths`), that edges do slip, and that narrow necks part first. Necks are tried at up to about a third of the smaller pool's width, between pools with radii from 4 to 250 spots, and at up to 80 spots between pools of radius 100.

**Dried grounds move again only if a new puddle covers them.** That's proved of every change to a sheet (`Sheet`). Drying takes dried grounds from no spot, and leaves a dry spot exactly as it was (`Sheet.dry`). A pour wets all the unwaxed spots that it falls on and no others, and changes the dried grounds only there (`Sheet.pour`). The share that it lifts depends on the liquid and how thickly it lands (`lifted_by`), and no liquid lifts more than as much water would (`water_lifts_the_most`).

It's only tested that a pour lands under the pointer, and that at a spill's usual thickness every liquid lifts some grounds, and a weaker one more.

**A waxed spot is never wet, and its grounds never change.** That's proved of any sheet and every change to one (`Sheet`). Pouring and drying leave the wax alone, and only the liquid that misses it counts as poured. Wax takes on just the dry spots of a stroke, the Scraper clears all of a stroke's spots, and neither changes anything else (`Sheet.rub_wax`, `Sheet.scrape`).

It's only tested which spots a stroke covers, and that the puddles go on drying just as they would have.

**While the hand stays inside a closed outline of wax, a spill or a spoon wets nothing outside it.** That's proved of each splash whose whole path is inside the outline or on wax, and the paper's edge may be part of the outline. The splash does wet every spot within its shape that it can reach from the path without crossing wax, and none outside its shape (`dam`).

The rest of the dam is only tested: working out the path from the hand's moves, that every spill and spoon goes through `dam`, that a splash stops at wax that isn't a closed outline, how thickly it pours beyond a line that the hand has crossed, and which pieces land when the paper's edge cuts it.

**The margin goes on whole or not at all, and nothing that's poured afterward marks it until it's scraped off or undone.** This is proved of the button, and of Replace it when the button has asked (`studio.obey`). If the margin is dry and there's nothing left to ask, every spot of it is waxed, so the proofs about wax apply. The water, the grounds, each puddle's hold and the wax farther in all stay as they were. If the margin is wet, nothing is asked, a question that was answered closes, and the only other change is the note that it was refused. So the sheet, the steps, a playing study and the painting behind it all stay. Whatever is behind a study is never given up for a margin, unless the whole margin is then on.

It's only tested that the margin is a step of Undo, stops a study, is kept and leaves the four choices alone, that no tool but the Scraper takes it off, and that the page reports a refusal and stores nothing for it.

**A stroke on your own sheet that changes nothing leaves Undo, Redo and the kept painting alone.** It's proved that a press, move or lift that leaves the sheet as it was adds no step, leaves Redo alone, and isn't marked as an edit to keep. The same goes for a tick with no study playing, if it pours no water and changes no wax (`studio.obey`, `studio.tick`).

It's only tested that a stroke that does change something is one step and is kept, and that the page stores nothing for one that doesn't.

**A kept painting opens as it was kept.** It's proved that if a file that this page packed opens, it gives the very same sheet, with its wax and each puddle's spots, water, grounds, depths and edge (`sheet_file`). Undo packs its steps in the same way. Whatever was in a file, what opens is a sheet like any other, so all the proofs above apply to it, and no spot is wet twice, or both wet and waxed (`Sheet.restored`). A puddle that has stopped spreading keeps the depths that its file gives, since the outline that they were measured from is gone.

That each puddle is in one piece and touches no other is checked as each file opens, and that check is only tested. It's also only tested that every painting's file does open, as do earlier pages' files, that the page keeps the latest painting, and that it shows that sheet unchanged at the next visit.

**Within one tab, nothing replaces the painting behind a study unless you agree.** It's proved that the painting is set aside whole and comes back the same, and that meanwhile it's the one that's packed for keeping (`Board`). Unless it's blank, it stays set aside and unchanged as time passes, whatever is pressed, apart from Replace it, Go back to it, Undo and Redo (`studio.obey`, `studio.tick`).

It's only tested what those four do, that Watch sets the painting aside, that the page asks and passes on the right answer, that no click or tap that begins in the first second answers, and that a wet painting that comes back is paused before any of it dries.

**The rest is only tested.** That includes the first painting above, that rims and tide lines form, that puddles finish drying, the tools' shapes, the drawing with its sheen, the figures as they're shown, the layout on a phone, the choices' marks under forced colors as Chromium emulates them, Undo with its 12 steps and their memory, which tab wins, and the notice for a damaged file. A saved picture is tested to have no wax. A dry painting's PNG is compared with the sheet's drawing at every pixel, and a wet one's at a few.

Three things were only tried by hand: answering the question with a pen, answering it on a page that's too busy to hear a press at once, and the notice for a file that the browser won't hand over.

It isn't proved that the page never stops with an error or hangs, and the proofs say nothing of a step that does. Indexes, overflow and each plain `require` are checked at run time, wherever the compiler couldn't show that they're safe.

## The code

It's all in site/src. saved/ records the kept file's types, so run `stet accept` after changing one.

| | |
|-|-|
| The rules | sheet, puddle, drying, currents, shares, wax, dam, margin |
| Measuring a puddle | cells, chart, shape, necks, field |
| The hand | gesture, blot, splash, and score and studies for the pictures that paint themselves |
| Pixels | picture, look, sepia, sheen |
| What the page calls, as Wasm | studio, board, reading, sheet_file |
| What counts as an edit, and when it's stored | keeping |
| The page | app, easel, paper, controls, actions, keys, help, question, drawer, pixels |

A rule's tests are in the .tests file for its subject, such as margin.tests or undo.tests. The steps that tests share are in helpers.tests for a sheet, studio.tests for the studio, and sketcher.tests for the page.

The page uses Stet's look, icons, menus, dialog, toasts, shortcuts and extra/undo. It leaves out extra/zoomable, since a drag on the paper has to pour and not pan, and tooltips, since the controls are labeled and a hint is always under the paper. The six tools' pictures are drawn by hand, so that they show a spill and a spoon in one style.
