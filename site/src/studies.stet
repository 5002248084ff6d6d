// Pictures that the page can paint by itself, with the same tools as anyone else has.
import math { tau }
import ./blot { Point }
import ./gesture { Brush, BrushSize, Tool }
import ./score { Score }
import ./splash { Liquid }

pub table Study | label: Str {
  poppies       | "Poppies"
  koi           | "Koi pond"
  owl           | "Night owl"
}

pub fn Study.score(self) -> Score {
  var score = Score()
  match self {
    :poppies => poppies(edit score)
    :koi => koi_pond(edit score)
    :owl => night_owl(edit score)
  }

  score
}

fn at(x: Int, y: Int) -> Point { Point { x: F64(x), y: F64(y) } }
fn brush(tool: Tool, liquid: Liquid, size: BrushSize) -> Brush { Brush { tool, liquid, size } }

fn leaf(edit score: Score, liquid: Liquid, root: Point, bend: Point, tip: Point) {
  score.swell(liquid, root, bend, tip, [5, 14, 28, 28, 20, 12, 4])
}

data Poppy { heart: Point, size: BrushSize, bend: Point, root: Point }

const poppy_bed = [
  Poppy { heart: at(400, 270), size: 8, bend: at(380, 600), root: at(520, 800) },
  Poppy { heart: at(790, 420), size: 6, bend: at(740, 660), root: at(590, 800) },
  Poppy { heart: at(170, 540), size: 4, bend: at(230, 720), root: at(450, 805) },
]

fn poppies(edit score: Score) {
  score.dab(brush(:cup, :filter, 5), at(900, 170))
  for poppy in poppy_bed { petals(edit score, poppy, :filter, turn: 0.0) }

  for poppy in poppy_bed {
    top = poppy.heart.moved(tau / 4.0, 2.2 * brush(:spill, :weak, poppy.size).radius())
    score.stroke(brush(:spoon, :espresso, 6), poppy.root, poppy.bend, top)
  }

  score.rest(90)
  score.dab(brush(:cup, :weak, 5), at(935, 155))
  leaf(edit score, :filter, at(461, 697), at(500, 600), at(610, 540))
  leaf(edit score, :weak, at(675, 730), at(810, 730), at(930, 650))
  leaf(edit score, :weak, at(448, 675), at(360, 650), at(325, 560))

  // The second petals wait for the first to draw in, so that their rims cross.
  score.rest(170)
  for poppy in poppy_bed { petals(edit score, poppy, :weak, turn: 0.5) }

  score.rest(60)
  for poppy in poppy_bed {
    score.dab(brush(:spill, :espresso, poppy.size / 3), poppy.heart, hold: 8)
  }

  for place in [at(110, 150), at(1020, 520), at(680, 90)] {
    score.dab(brush(:drips, :filter, 4), place, hold: 8)
  }

  score.rest(240)
  for poppy in poppy_bed {
    score.dab(brush(:drips, :espresso, poppy.size / 2), poppy.heart, hold: 22)
  }
}

fn petals(edit score: Score, poppy: Poppy, liquid: Liquid, turn: F64) {
  spill = brush(:spill, liquid, poppy.size)
  for petal in 0..3 {
    angle = tau * ((F64(petal) + turn) / 3.0 - 0.23)
    tip = poppy.heart.moved(angle, 1.7 * spill.radius())
    base = poppy.heart.moved(angle, 1.2 * spill.radius())
    score.stroke(spill, tip, tip.toward(base, 0.5), base, hold: 4)
  }
}

data Koi { liquid: Liquid, nose: Point, bend: Point, tail: Point }

const school = [
  Koi { liquid: :filter, nose: at(350, 260), bend: at(660, 110), tail: at(790, 370) },
  Koi { liquid: :weak, nose: at(750, 590), bend: at(440, 740), tail: at(310, 480) },
]

fn koi_pond(edit score: Score) {
  for koi in school {
    score.swell(koi.liquid, koi.nose, koi.bend, koi.tail, [28, 56, 62, 54, 38, 24, 10])
    score.dab(brush(:spill, :espresso, 4), koi.nose.toward(koi.bend, 0.35))
  }

  for size in [2, 5, 8] {
    score.dab(brush(:cup, :weak, BrushSize(size)), at(130, 130), hold: 15)
  }

  for size in [1, 4, 7] {
    score.dab(brush(:cup, :filter, BrushSize(size)), at(1000, 720), hold: 15)
  }

  for place in [at(1000, 140), at(110, 700), at(550, 420)] {
    score.dab(brush(:drips, :weak, 7), place, hold: 8)
  }

  score.rest(200)
  for koi in school { fins_and_eyes(edit score, koi) }
}

fn fins_and_eyes(edit score: Score, koi: Koi) {
  backward = (koi.bend.y - koi.nose.y).atan2(koi.bend.x - koi.nose.x) + 0.1
  wake = (koi.tail.y - koi.bend.y).atan2(koi.tail.x - koi.bend.x)
  (brow, shoulder) = (koi.nose.moved(backward, 18.0), koi.nose.moved(backward, 100.0))
  for side in [-1.0, 1.0] {
    fin(edit score, shoulder.moved(backward + 1.5 * side, 58.0), backward + 1.0 * side, 95.0)
    fin(edit score, koi.tail, wake + 0.3 + 0.5 * side, 165.0)
    score.dab(brush(:spoon, :espresso, 7), brow.moved(backward + 1.5 * side, 21.0), hold: 3)
  }
}

fn fin(edit score: Score, root: Point, angle: F64, length: F64) {
  leaf(edit score, :weak, root, root.moved(angle - 0.25, length / 2.0), root.moved(angle, length))
}

fn night_owl(edit score: Score) {
  score.dab(brush(:spill, :weak, 10), at(520, 545), hold: 20)
  score.dab(brush(:cup, :weak, 5), at(950, 160))
  for side in [-1, 1] {
    score.dab(brush(:cup, :espresso, 4), at(520 + 98 * side, 280), hold: 20)
  }

  score.rest(60)
  for side in [-1, 1] {
    score.dab(brush(:spill, :weak, 6), at(520 + 94 * side, 282))
    (brow, bend, ear) = (at(520, 200), at(520 + 110 * side, 185), at(520 + 195 * side, 105))
    score.stroke(brush(:spill, :filter, 2), brow, bend, ear)
  }

  score.stroke(brush(:spill, :filter, 4), at(-120, 790), at(520, 680), at(1160, 730))
  score.stroke(brush(:spoon, :filter, 10), at(830, 710), at(900, 680), at(950, 610))
  score.rest(120)
  for side in [-1, 1] {
    (top, bend, tip) =
      (at(520 + 150 * side, 450), at(520 + 205 * side, 560), at(520 + 135 * side, 665))
    score.stroke(brush(:spill, :filter, 5), top, bend, tip, hold: 4)
  }

  leaf(edit score, :weak, at(950, 610), at(970, 540), at(1040, 490))
  score.rest(120)
  score.stroke(brush(:spoon, :espresso, 10), at(520, 365), at(520, 390), at(520, 425), hold: 14)
  for side in [-1, 1] {
    score.dab(brush(:spill, :espresso, 3), at(520 + 88 * side, 285), hold: 2)
    for toe in [35, 55, 75] {
      x = 520 + toe * side
      score.stroke(brush(:spoon, :espresso, 5), at(x, 690), at(x + 5 * side, 710), at(x, 730))
    }
  }

  for star in [at(130, 130), at(190, 400), at(860, 400)] {
    score.dab(brush(:drips, :filter, 3), star, hold: 8)
  }
}
