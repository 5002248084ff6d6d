// A painting that's written down as movements of the hand, to be played back a tick at a time.
import ./blot { Point }
import ./field { blend }
import ./gesture { Brush, BrushSize, Motion, Tool }
import ./splash { Liquid }

pub type Cue = hand(Motion) | rest

// The hand moves about this many spots at a time, and makes this many moves in a tick.
const stride = 12.0
const moves_a_tick = 4

pub type Score { cues: Deque<Cue> }

pub fn Score.new() -> Score { Score { cues: Deque() } }
pub fn Score.is_over(self) -> Bool { @cues.is_empty() }
pub fn Score.next(edit self) -> Cue? { @cues.pop_front() }

fn Score.add(edit self, motion: Motion) { @cues.push_back(:hand(motion)) }

pub fn Score.rest(edit self, ticks: Int) {
  for _ in 0..ticks { @cues.push_back(:rest) }
}

pub fn Score.dab(edit self, brush: Brush, at: Point, hold: Int = 1) {
  @add(:press(brush, at))
  @rest(hold)
  @add(:lift)
}

// Drags along a curve that leans toward `bend`. A `hold` first swells its start, as for a petal.
pub fn Score.stroke(edit self, brush: Brush, from: Point, bend: Point, to: Point, hold: Int = 0) {
  @add(:press(brush, from))
  @rest(hold)
  moves = ((from.distance_to(bend) + bend.distance_to(to)) / stride).to_int_clamped(1, 1000)
  for move in 1..=moves {
    share = F64(move) / F64(moves)
    @add(:move(along(from, bend, to, share)))
    if move % moves_a_tick == 0 { @rest(1) }
  }

  @add(:lift)
}

// Drags straight from each corner to the next.
pub fn Score.rule(edit self, brush: Brush, corners: [Point]) {
  for index in 1..corners.size {
    (from, to) = (corners[index - 1], corners[index])
    @stroke(brush, from, from.toward(to, 0.5), to)
  }
}

// Lays overlapping dabs along a curve, whose radius passes through each of `radii`, as for a leaf.
pub fn Score.swell(edit self, liquid: Liquid, from: Point, bend: Point, to: Point, radii: [Int]) {
  length = from.distance_to(bend) + bend.distance_to(to)
  var share = 0.0, count = 0
  while share < 1.0 {
    position = share * F64(radii.size - 1)
    index = position.to_int_clamped()
    radius = blend(F64(radii[index]), F64(radii[index + 1]), position - F64(index))
    count += 1
    @dab(brush_near(radius, liquid), along(from, bend, to, share), hold: count % 2)
    share += 0.6 * radius / length
  }
}

fn brush_near(radius: F64, liquid: Liquid) -> Brush {
  tool = if radius < Tool.spill.smallest { Tool.spoon } else { Tool.spill }
  brushes = List.filled_by(10, index => Brush { tool, liquid, size: BrushSize(index + 1) })
  brushes.min_by(brush => (brush.radius() - radius).abs()) else panic("there are ten")
}

fn along(from: Point, bend: Point, to: Point, share: F64) -> Point {
  from.toward(bend, share).toward(bend.toward(to, share), share)
}
