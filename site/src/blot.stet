// The shapes that liquid and wax land in, and the spots that they cover.
import extra/perlin { Noise }
import ./cells { Bounds, Place, Spot, Units, sheet_height, sheet_width, spot_at }
import ./field { blend }
import ./splash { Drop, are_on_separate_spots }

// A position on the sheet, or off it, measured in spots.
pub data Point { x: F64, y: F64 }

pub fn Point.distance_to(self, other: Point) -> F64 {
  ((other.x - @x).powi(2) + (other.y - @y).powi(2)).sqrt()
}

pub fn Point.toward(self, other: Point, share: F64) -> Point {
  Point { x: blend(@x, other.x, share), y: blend(@y, other.y, share) }
}

pub fn Point.moved(self, angle: F64, distance: F64) -> Point {
  Point { x: @x + distance * angle.cos(), y: @y + distance * angle.sin() }
}

// The spot that's under the point, or the nearest one if it's off the sheet.
pub fn Point.place(self) -> Place {
  Place { x: @x.to_int_clamped(0, sheet_width - 1), y: @y.to_int_clamped(0, sheet_height - 1) }
}

// The spots that a straight move passes over, after the one that it starts on.
pub fn Point.path_to(self, other: Point) -> List<Place> {
  steps = @distance_to(other).ceil().to_int_clamped()
  List.filled_by(steps, step => @toward(other, F64(step + 1) / F64(steps)).place())
}

pub data Disc { center: Point, radius: F64 }

// A streak is all that a disc passes over as it turns into another. A ring is widest near `heavy`,
// and thins to nothing on the far side, since a cup never sits quite level.
pub type Blot = streak(from: Disc, to: Disc) | ring(disc: Disc, half_width: F64, heavy: Point)

pub fn Blot.round(disc: Disc) -> Blot { :streak(disc, disc) }

// A streak's edge wanders by up to this share of its radius.
const wander = 0.2

// A ring is never more than this many times as wide as usual.
const widest_ring = 2.4

pub fn Blot.covers(self, point: Point, wobble: Noise) -> Bool {
  match self {
    :streak(from, to) => {
      share = nearest_share(from.center, to.center, point)
      radius = blend(from.radius, to.radius, share)
      beyond = point.distance_to(from.center.toward(to.center, share)) / radius - 1.0
      beyond < -wander or (beyond < wander and beyond < wander * wobble.sample(point.x, point.y))
    }
    :ring(disc, half_width, heavy) => {
      off = (point.distance_to(disc.center) - disc.radius).abs() / half_width
      if off >= widest_ring { return false }
      lean = 0.62 * point.distance_to(heavy) / disc.radius
      off < 1.7 - lean + 0.7 * wobble.sample(point.x, point.y)
    }
  }
}

// How far along the line from `from` to `to` it comes nearest to the point, from 0 to 1.
fn nearest_share(from: Point, to: Point, point: Point) -> F64 {
  (dx, dy) = (to.x - from.x, to.y - from.y)
  length_squared = dx * dx + dy * dy
  if length_squared == 0.0 { return 1.0 }
  (((point.x - from.x) * dx + (point.y - from.y) * dy) / length_squared).clamp(0.0, 1.0)
}

// Gives a drop for each spot that the blot covers. What misses the paper is never poured.
pub fn Blot.drops(self, wobble: Noise, water_at: fn(Point) -> Units) -> List<Drop> {
  claim are_on_separate_spots(result)

  bounds = match self {
    :streak(from, to) => span(from.center, to.center, (1.0 + wander) * max(from.radius, to.radius))
    :ring(disc, half_width, _) =>
      span(disc.center, disc.center, disc.radius + widest_ring * half_width)
  }

  var drops = List<Drop>()
  for y in bounds.top..bounds.bottom {
    invariant are_on_separate_spots(drops) and every drop in drops { drop.y < y }

    for x in bounds.left..bounds.right {
      invariant every drop in drops { drop.y < y or (drop.y == y and drop.x < x) }

      point = Point { x: F64(x), y: F64(y) }
      if @covers(point, wobble) { drops.push(Drop { x, y, water: water_at(point) }) }
    }
  }

  drops
}

// A straight, even line with round ends.
pub data Band { from: Point, to: Point, radius: F64 }

pub fn Band.bounds(self) -> Bounds { span(@from, @to, @radius) }

// This goes by each spot's middle, so a line between whole places is just twice its radius wide.
pub fn Band.spots(self) -> List<Spot> {
  bounds = @bounds()
  var spots = List<Spot>()
  for y in bounds.top..bounds.bottom {
    for x in bounds.left..bounds.right {
      middle = Point { x: F64(x) + 0.5, y: F64(y) + 0.5 }
      nearest = @from.toward(@to, nearest_share(@from, @to, middle))
      if middle.distance_to(nearest) <= @radius { spots.push(spot_at(x, y)) }
    }
  }

  spots
}

// A part of the sheet that has all that's within `reach` of the line between two points.
fn span(a: Point, b: Point, reach: F64) -> Bounds {
  Bounds {
    left: (min(a.x, b.x) - reach).to_int_clamped(0, sheet_width),
    top: (min(a.y, b.y) - reach).to_int_clamped(0, sheet_height),
    right: (max(a.x, b.x) + reach + 1.0).to_int_clamped(0, sheet_width),
    bottom: (max(a.y, b.y) + reach + 1.0).to_int_clamped(0, sheet_height),
  }
}
