# Reviews

## 2027-01-08, at f59340f

No bug found.

### Tried

- The built page in Chromium, by mouse, touch and keys: the margin with a spill, a cup and drips against it; 390 by 760; reloads from 30 ms after a stroke, wet and dry; two tabs; a file that's cut short, and one that the browser won't hand over; double clicks on the question.
- A flood inside the margin, then 12 dabs, 12 Undos, 12 Redos and a reload. It came back the same, and dried to 100% in 52 s on Hair dryer.
- Outside the browser, 120 random sessions of 30 steps, with every tool, the margin, studies, Undo and Redo. Nothing panicked, every kept file opened, no grounds changed under wax, and the picture always matched one that was drawn afresh.
- Also outside it: 25 necks through gaps in wax, 3 to 58 spots wide at random angles, all of which parted at the first slip; and 3,640 pools in hatched wax, and 40 long lines, which each took a few seconds.

### For the owner to decide

Each was seen, and README.md allows or names it. The worst is first.

1. **Should a Wax margin that's refused still replace the kept painting?** Paint, watch Night owl for 10 s, press m and choose Replace it. The page says "No margin, since coffee was wet there", yet a reload shows the unfinished owl, and the painting is gone. Undo brings it back only until that reload. The question doesn't say that the margin can't go on. A refused press on the opening Poppies also writes over a file that couldn't be read. Every study has such a stretch, which for Lighthouse is from about 12 to 32 s.
2. **Should a tab that's still on its opening study ask before it replaces another tab's painting?** On a first visit, open two tabs, paint in the second, and press m in the first. Nothing is asked, and reloading the second shows Poppies. That happens even if the margin is refused, so that nothing was painted in the first.
3. **Should two quick dabs be able to answer "Replace your painting?"** In a window 1400 by 900, Replace it comes up over the paper, from spot (384, 464) to (478, 498). With a painting behind a study, click (400, 480), and (440, 480) a fifth of a second later. The study replaces the painting, which a reload then loses. So do two taps half a second apart on a tablet. A true double click is ignored.
4. **Should a wet picture be saved with a shadow on its margin?** Press m, pause, hold a size 10 spill at (1000, 720) for three seconds, and save. 4,246 of the margin's pixels differ from plain paper, in a strip up to 6 wide along the puddle, by up to 43 of 255 in blue. No grounds land there, and it goes as the puddle dries.
5. **Does a hand that comes back across wax much later count as wavering?** Draw size 1 Wax down x = 560. Hold a size 4 spill at (550, 400) for three seconds, slide to (570, 400), and rest there until the left side is dry, which takes about 16 s. Slide back. The left side is wetted with 214 units of water a spot, where a dab gives 1,000, and its old rings hardly change. README.md says both that a crossing hand pours "as thickly as usual" and that a wavering one pours no fresh film.
