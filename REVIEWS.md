# Reviews

## 2027-01-08, at f59340f

No bug found.

### Tried

- The built page in Chromium, by mouse, touch and keys: the margin with a spill, a cup and drips against it; 390 by 760; reloads from 30 ms after a stroke, wet and dry; two tabs; a file that's cut short, and one that the browser won't hand over; double clicks on the question.
- A flood inside the margin, then 12 dabs, 12 Undos, 12 Redos and a reload. It came back the same, and dried to 100% in 52 s on Hair dryer.
- Outside the browser, 120 random sessions of 30 steps, with every tool, the margin, studies, Undo and Redo. Nothing panicked, every kept file opened, no grounds changed under wax, and the picture always matched one that was drawn afresh.
- Also outside it: 25 necks through gaps in wax, 3 to 58 spots wide at random angles, all of which parted at the first slip; and 3,640 pools in hatched wax, and 40 long lines, which each took a few seconds.

### For the owner to decide

Each was seen, and README.md allows or names it. The worst is first.

1. **Should a Wax margin that's refused still replace the kept painting?** Paint, watch Night owl for 10 s, press m and choose Replace it. The page says "No margin, since coffee was wet there", yet a reload shows the unfinished owl, and the painting is gone. Undo brings it back only until that reload. The question doesn't say that the margin can't go on. A refused press on the opening Poppies also writes over a file that couldn't be read. Every study has such a stretch, which for Lighthouse is from about 12 to 32 s.
2. **Should a tab that's still on its opening study ask before it replaces another tab's painting?** On a first visit, open two tabs, paint in the second, and press m in the first. Nothing is asked, and reloading the second shows Poppies. That happens even if the margin is refused, so that nothing was painted in the first.
3. **Should two quick dabs be able to answer "Replace your painting?"** In a window 1400 by 900, Replace it comes up over the paper, from spot (384, 464) to (478, 498). With a painting behind a study, click (400, 480), and (440, 480) a fifth of a second later. The study replaces the painting, which a reload then loses. So do two taps half a second apart on a tablet. A true double click is ignored.
4. **Should a wet picture be saved with a shadow on its margin?** Press m, pause, hold a size 10 spill at (1000, 720) for three seconds, and save. 4,246 of the margin's pixels differ from plain paper, in a strip up to 6 wide along the puddle, by up to 43 of 255 in blue. No grounds land there, and it goes as the puddle dries.
5. **Does a hand that comes back across wax much later count as wavering?** Draw size 1 Wax down x = 560. Hold a size 4 spill at (550, 400) for three seconds, slide to (570, 400), and rest there until the left side is dry, which takes about 16 s. Slide back. The left side is wetted with 214 units of water a spot, where a dab gives 1,000, and its old rings hardly change. README.md says both that a crossing hand pours "as thickly as usual" and that a wavering one pours no fresh film.

## 2027-01-08, a second review, at 8d815c9

No bug found. This one looked where the first didn't, and that one's five questions are still open.

### Tried

All in Chromium on the site that `stet release` writes, apart from the necks.

- The proved rules, as the Wasm runs them: 50 random strokes inside a margin, with drying between them, and the kept file read after each of 101 steps. Drying lost no water or grounds, dry spots stayed as they were, and nothing changed under wax.
- Paintings kept by three earlier builds (335d6a9, 5d930df and fd89049), one in each form of the file. All opened as they were, and were kept again.
- Leaving: Back and Forward, closing the tab from 30 ms after a stroke, a killed browser, site data cleared in mid-session, and a real quota running out, which warned and kept the last good painting. A tab that's closed at the very moment that the hand lifts loses that stroke.
- Keys with the focus on the slider, a button that has just been disabled, the Watch menu and both dialogs; the question by keyboard alone; a pen, two mouse buttons at once, and a resize in mid-stroke; eleven screens from 320 to 2,560 wide.
- Size and time: a 90 s spill, 80 size 10 cups at once, keys held down on a flood, and two idle minutes, with no error or stall.
- Necks, outside the browser: 240 drawn with the spoon, including along the paper's edge, along the margin, and between pools that had begun to dry; and 252 at 36 to 44% of the smaller pool's width, which is wider than the tests go. All parted at the first slip. So did 56 of 60 dragged spills, and question 4 is about the rest.

### For the owner to decide

Each was seen, and neither SPEC.md nor README.md rules it out. The worst is first.

1. **Should a press that changes nothing count as painting?** Press m, dab a spill at (500, 400), Undo, and press on the margin at (20, 400). Nothing lands, but it's a step of Undo, and Redo can no longer bring the spill back. With two tabs, paint in the second, and dab the Scraper on bare paper in the first. The first tab's older painting replaces the newer one, which a reload then loses. A second Wax margin that changes nothing adds no step.
2. **Should Undo of Watch pause a wet painting, as Go back to it does?** Pause, dab a spill, watch Poppies, and Undo. Watch has changed the air to Room air, so the spill that was waiting for more pours is dry about 6 s later, and is kept dry. Until a reload, Redo and then Go back to it still bring it back wet.
3. **Should the chosen tool, liquid and air show in a high-contrast theme?** With forced colors on, as Chromium emulates them, all the choices look alike. Nothing marks Paused, for one.
4. **Should the largest spills' necks dry first, as the hint says?** At size 9 or 10, hold a spill at (250, 420) for a second, drag to (850, 420) in a second, and hold for another. In 24 tries the neck was 86 to 123 spots wide, which is about a third of the pools' width but over README.md's limit of 80. It always parted, but only once 14 to 60% of each pool had dried. The four dragged spills above were size 10 too.
5. **Should the page fit a screen 320 wide?** There, Save picture runs 4 pixels past the right edge, and the page scrolls sideways. It fits at 360.
