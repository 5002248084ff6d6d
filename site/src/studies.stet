// Pictures that the page can paint by itself, with the same tools as anyone else has.
import math { tau }
import ./blot { Point }
import ./gesture { Brush, BrushSize, Tool }
import ./score { Score }
import ./splash { Liquid }

pub table Study | label: Str {
  poppies       | "Poppies"
  koi           | "Koi pond"
  owl           | "Night owl"
  lighthouse    | "Lighthouse"
}

pub fn Study.score(self) -> Score {
  var score = Score()
  match self {
    :poppies => poppies(edit score)
    :koi => koi_pond(edit score)
    :owl => night_owl(edit score)
    :lighthouse => lighthouse(edit score)
  }

  score
}

fn at(x: Int, y: Int) -> Point { Point { x: F64(x), y: F64(y) } }
fn brush(tool: Tool, liquid: Liquid, size: BrushSize) -> Brush { Brush { tool, liquid, size } }

fn leaf(edit score: Score, liquid: Liquid, root: Point, bend: Point, tip: Point) {
  score.swell(liquid, root, bend, tip, [5, 14, 28, 28, 20, 12, 4])
}

data Poppy { heart: Point, size: BrushSize, bend: Point, root: Point }

const poppy_bed = [
  Poppy { heart: at(400, 270), size: 8, bend: at(380, 600), root: at(520, 800) },
  Poppy { heart: at(790, 420), size: 6, bend: at(740, 660), root: at(590, 800) },
  Poppy { heart: at(170, 540), size: 4, bend: at(230, 720), root: at(450, 805) },
]

fn poppies(edit score: Score) {
  score.dab(brush(:cup, :filter, 5), at(900, 170))
  for poppy in poppy_bed { petals(edit score, poppy, :filter, turn: 0.0) }

  for poppy in poppy_bed {
    top = poppy.heart.moved(tau / 4.0, 2.2 * brush(:spill, :weak, poppy.size).radius())
    score.stroke(brush(:spoon, :espresso, 6), poppy.root, poppy.bend, top)
  }

  score.rest(90)
  score.dab(brush(:cup, :weak, 5), at(935, 155))
  leaf(edit score, :filter, at(461, 697), at(500, 600), at(610, 540))
  leaf(edit score, :weak, at(675, 730), at(810, 730), at(930, 650))
  leaf(edit score, :weak, at(448, 675), at(360, 650), at(325, 560))

  // The second petals wait for the first to draw in, so that their rims cross.
  score.rest(170)
  for poppy in poppy_bed { petals(edit score, poppy, :weak, turn: 0.5) }

  score.rest(60)
  for poppy in poppy_bed {
    score.dab(brush(:spill, :espresso, poppy.size / 3), poppy.heart, hold: 8)
  }

  for place in [at(110, 150), at(1020, 520), at(680, 90)] {
    score.dab(brush(:drips, :filter, 4), place, hold: 8)
  }

  score.rest(240)
  for poppy in poppy_bed {
    score.dab(brush(:drips, :espresso, poppy.size / 2), poppy.heart, hold: 22)
  }
}

fn petals(edit score: Score, poppy: Poppy, liquid: Liquid, turn: F64) {
  spill = brush(:spill, liquid, poppy.size)
  for petal in 0..3 {
    angle = tau * ((F64(petal) + turn) / 3.0 - 0.23)
    tip = poppy.heart.moved(angle, 1.7 * spill.radius())
    base = poppy.heart.moved(angle, 1.2 * spill.radius())
    score.stroke(spill, tip, tip.toward(base, 0.5), base, hold: 4)
  }
}

data Koi { liquid: Liquid, nose: Point, bend: Point, tail: Point }

const school = [
  Koi { liquid: :filter, nose: at(350, 260), bend: at(660, 110), tail: at(790, 370) },
  Koi { liquid: :weak, nose: at(750, 590), bend: at(440, 740), tail: at(310, 480) },
]

fn koi_pond(edit score: Score) {
  for koi in school {
    score.swell(koi.liquid, koi.nose, koi.bend, koi.tail, [28, 56, 62, 54, 38, 24, 10])
    score.dab(brush(:spill, :espresso, 4), koi.nose.toward(koi.bend, 0.35))
  }

  for size in [2, 5, 8] {
    score.dab(brush(:cup, :weak, BrushSize(size)), at(130, 130), hold: 15)
  }

  for size in [1, 4, 7] {
    score.dab(brush(:cup, :filter, BrushSize(size)), at(1000, 720), hold: 15)
  }

  for place in [at(1000, 140), at(110, 700), at(550, 420)] {
    score.dab(brush(:drips, :weak, 7), place, hold: 8)
  }

  score.rest(200)
  for koi in school { fins_and_eyes(edit score, koi) }
}

fn fins_and_eyes(edit score: Score, koi: Koi) {
  backward = (koi.bend.y - koi.nose.y).atan2(koi.bend.x - koi.nose.x) + 0.1
  wake = (koi.tail.y - koi.bend.y).atan2(koi.tail.x - koi.bend.x)
  (brow, shoulder) = (koi.nose.moved(backward, 18.0), koi.nose.moved(backward, 100.0))
  for side in [-1.0, 1.0] {
    fin(edit score, shoulder.moved(backward + 1.5 * side, 58.0), backward + 1.0 * side, 95.0)
    fin(edit score, koi.tail, wake + 0.3 + 0.5 * side, 165.0)
    score.dab(brush(:spoon, :espresso, 7), brow.moved(backward + 1.5 * side, 21.0), hold: 3)
  }
}

fn fin(edit score: Score, root: Point, angle: F64, length: F64) {
  leaf(edit score, :weak, root, root.moved(angle - 0.25, length / 2.0), root.moved(angle, length))
}

fn night_owl(edit score: Score) {
  score.dab(brush(:spill, :weak, 10), at(520, 545), hold: 20)
  score.dab(brush(:cup, :weak, 5), at(950, 160))
  for side in [-1, 1] {
    score.dab(brush(:cup, :espresso, 4), at(520 + 98 * side, 280), hold: 20)
  }

  score.rest(60)
  for side in [-1, 1] {
    score.dab(brush(:spill, :weak, 6), at(520 + 94 * side, 282))
    (brow, bend, ear) = (at(520, 200), at(520 + 110 * side, 185), at(520 + 195 * side, 105))
    score.stroke(brush(:spill, :filter, 2), brow, bend, ear)
  }

  score.stroke(brush(:spill, :filter, 4), at(-120, 790), at(520, 680), at(1160, 730))
  score.stroke(brush(:spoon, :filter, 10), at(830, 710), at(900, 680), at(950, 610))
  score.rest(120)
  for side in [-1, 1] {
    (top, bend, tip) =
      (at(520 + 150 * side, 450), at(520 + 205 * side, 560), at(520 + 135 * side, 665))
    score.stroke(brush(:spill, :filter, 5), top, bend, tip, hold: 4)
  }

  leaf(edit score, :weak, at(950, 610), at(970, 540), at(1040, 490))
  score.rest(120)
  score.stroke(brush(:spoon, :espresso, 10), at(520, 365), at(520, 390), at(520, 425), hold: 14)
  for side in [-1, 1] {
    score.dab(brush(:spill, :espresso, 3), at(520 + 88 * side, 285), hold: 2)
    for toe in [35, 55, 75] {
      x = 520 + toe * side
      score.stroke(brush(:spoon, :espresso, 5), at(x, 690), at(x + 5 * side, 710), at(x, 730))
    }
  }

  for star in [at(130, 130), at(190, 400), at(860, 400)] {
    score.dab(brush(:drips, :filter, 3), star, hold: 8)
  }
}

// A place on the tower's left wall (-1), its middle (0) or its right wall (1).
fn on_tower(side: Int, y: Int) -> Point { at(380 + side * (46 + (y - 280) / 8), y) }

const storeys = [280, 352, 424, 496, 568, 640]

const crags = [
  at(110, 770),
  at(165, 700),
  at(215, 690),
  at(255, 640),
  at(660, 640),
  at(695, 690),
  at(745, 705),
  at(800, 770),
  at(110, 770),
]

fn lighthouse(edit score: Score) {
  wax_buildings(edit score)
  wax_lights(edit score)
  for storey in 0..5 {
    liquid = if storey % 2 == 0 { Liquid.espresso } else { Liquid.weak }
    score.dab(brush(:spill, liquid, 10), at(350, storeys[storey] + 36), hold: 14 + 2 * storey)
  }

  for place in [at(380, 268), at(380, 160), at(540, 540)] {
    score.dab(brush(:spill, :espresso, 10), place, hold: 10)
  }

  score.dab(brush(:spill, :filter, 10), at(546, 620), hold: 8)

  for x in [347, 369, 391, 413] {
    score.rule(brush(:spoon, :espresso, 1), [at(x, 253), at(x, 186)])
  }

  score.rest(90)
  night_sky(edit score)
  shore(edit score)
}

// Each puff has a place and a size. The moon shows through the middle of them.
const cloud = [
  (690, 160, 4), (770, 130, 8), (895, 105, 10), (830, 185, 6), (1000, 145, 7), (940, 185, 5),
]

fn night_sky(edit score: Score) {
  beam = brush(:spill, :weak, 10)
  score.stroke(beam, at(1090, 335), at(800, 285), at(440, 222), hold: 8)
  score.stroke(beam, at(30, 232), at(180, 226), at(325, 220), hold: 6)
  score.rest(120)
  for (x, y, size) in cloud {
    score.dab(brush(:spill, :filter, BrushSize(size)), at(x, y), hold: 4)
  }

  for star in [at(120, 70), at(540, 70), at(1060, 40)] {
    score.dab(brush(:drips, :filter, 2), star, hold: 8)
  }

  score.rest(120)
}

fn wax_buildings(edit score: Score) {
  crayon = brush(:wax, :water, 1)
  for side in [-1, 1] {
    score.rule(crayon, [on_tower(side, 280), on_tower(side, 640)])
  }

  for y in storeys { score.rule(crayon, [on_tower(-1, y), on_tower(1, y)]) }

  // These are the gallery, the lantern's roof, the keeper's cottage and the rock.
  score.rule(crayon, [at(310, 256), at(450, 256), at(440, 280), at(320, 280), at(310, 256)])
  score.rule(crayon, [at(324, 184), at(380, 120), at(436, 184), at(324, 184)])
  score.rule(crayon, [on_tower(1, 512), at(600, 512), at(640, 568), on_tower(1, 568)])
  score.rule(crayon, [at(622, 568), at(622, 640)])
  score.rule(crayon, crags)
}

fn wax_lights(edit score: Score) {
  crayon = brush(:wax, :water, 1)
  score.rule(crayon, [at(1120, 265), at(424, 204), at(424, 238), at(1120, 415)])
  score.rule(crayon, [at(0, 170), at(336, 204), at(336, 238), at(0, 300)])

  pane = brush(:wax, :water, 4)
  for y in [306, 450, 592] { score.rule(pane, [at(380, y), at(380, y + 20)]) }
  for x in [512, 580] { score.rule(pane, [at(x, 596), at(x, 610)]) }

  // The scraper cuts a full moon down to a crescent.
  score.rule(brush(:wax, :water, 10), circle(at(875, 128), 28.0))
  score.rule(brush(:scraper, :water, 10), circle(at(904, 112), 19.0))
}

fn circle(center: Point, radius: F64) -> List<Point> {
  List.filled_by(25, step => center.moved(tau * F64(step) / 24.0, radius))
}

fn shore(edit score: Score) {
  for x in [200, 370, 540, 710] { score.dab(brush(:spill, :filter, 10), at(x, 710), hold: 10) }
  for (left, y, right) in [
    (730, 640, 1130), (-10, 640, 190), (820, 700, 1060), (860, 765, 1130), (40, 812, 460),
    (560, 815, 950),
  ] {
    score.stroke(brush(:spill, :weak, 2), at(left, y), at((left + right) / 2, y - 22), at(right, y))
  }
}
