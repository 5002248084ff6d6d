// Turns the movements of the sketcher's hand into splashes, and into lines of wax.
import bitset { BitSet }
import math { tau }
import random { Rng }
import extra/perlin { Noise }
import ./blot { Band, Blot, Disc, Point }
import ./cells { Place, Units }
import ./dam { dam }
import ./field { blend }
import ./splash { Liquid, Splash }
import ./wax { Wax }

// The radii are at the two ends of the size scale. `film` is the water that lands on each spot,
// which is none for the two tools that don't pour.
pub table Tool | label: Str | smallest: F64 | largest: F64 | film: Units {
  spill        | "Spill"    | 12.0          | 84.0         | 1000
  spoon        | "Spoon"    | 3.5           | 12.5         | 1000
  drips        | "Drips"    | 5.0           | 32.0         | 1100
  cup          | "Cup"      | 40.0          | 202.0        | 800
  wax          | "Wax"      | 2.0           | 30.0         | 0
  scraper      | "Scraper"  | 2.0           | 30.0         | 0
}

pub fn Tool.pours(self) -> Bool { self is not :wax | :scraper }

pub type BrushSize = Int where 1 <= it <= 10

pub data Brush { tool: Tool, liquid: Liquid, size: BrushSize }

pub fn Brush.radius(self) -> F64 { blend(@tool.smallest, @tool.largest, F64(@size - 1) / 9.0) }

// A stream thins to this share of the brush's radius as it's dragged, and swells to this many times
// that radius where it rests. That's what makes pools with necks between them.
const thinnest_stream = 0.45
const widest_stream = 3.0

// The water that a stream adds to a spot that it was already on.
const trickle = 8

pub type Motion = press(Brush, Point) | move(Point) | lift

// What a gesture does to the sheet.
pub type Effect = pour(Splash) | wax(Band) | scrape(Band)

// A press, with whatever follows it until the hand lifts.
pub type Gesture {
  brush: Brush,
  rng: Rng,
  wobble: Noise,
  hand: Point,
  mark: Disc,  // Where the tool last touched the paper.
  // The spots under the stream that have had their film, and now get only a trickle.
  filmed: BitSet = BitSet(),
  // Where the hand has been since the stream last landed. It may have gone around a corner of wax
  // that a straight line from the mark would cut.
  path: List<Place>,
  ticks_still: Int = 0,
}

pub fn Gesture.new(brush: Brush, hand: Point, seed: u64) -> Gesture {
  wobble = Noise { grid_spacing: 5.5 * brush.radius(), seed, octaves: 3, gain: 0.25 }
  Gesture {
    brush,
    rng: random.new(seed),
    wobble,
    hand,
    mark: Disc { center: hand, radius: brush.radius() },
    path: [hand.place()],
  }
}

pub fn Gesture.press(edit self, wax: Wax) -> List<Effect> {
  match @brush.tool {
    :spill | :spoon => @flow_to(@mark.radius, wax)
    :drips => @scatter()
    :cup => [:pour(@set_cup_down())]
    :wax => [:wax(@rub())]
    :scraper => [:scrape(@rub())]
  }
}

pub fn Gesture.move_to(edit self, hand: Point, wax: Wax) -> List<Effect> {
  if @brush.tool is :spill | :spoon { @path.append(@hand.path_to(hand)) }
  @hand = hand
  radii_moved = hand.distance_to(@mark.center) / @brush.radius()
  if radii_moved < spacing(@brush.tool) { return [] }
  @ticks_still = 0
  match @brush.tool {
    :spill | :spoon => {
      thinnest = thinnest_stream * @brush.radius()
      @flow_to(blend(thinnest, @mark.radius, (-0.45 * radii_moved).exp()), wax)
    }
    :drips | :cup | :wax | :scraper => @press(wax)
  }
}

// A line of wax follows the slightest move. This isn't 0, since a hand that stays where it is
// mustn't wax the paper as a puddle dries under it.
const any_move = 0.001

// How many radii the hand moves between one mark and the next. Less than that counts as resting.
table spacing(tool: Tool) -> F64 {
  :spill           => 0.08
  :spoon           => 0.3
  :drips           => 3.5
  :cup             => 0.7
  :wax or :scraper => any_move
}

// Lets one tick pass with the hand still down.
pub fn Gesture.linger(edit self, wax: Wax) -> List<Effect> {
  @ticks_still += 1
  match @brush.tool {
    :spill | :spoon if @ticks_still > 2 => {
      // The area grows at a steady rate.
      swollen = (@mark.radius.powi(2) + 0.14 * @brush.radius().powi(2)).sqrt()
      @mark.radius = min(swollen, widest_stream * @brush.radius())

      // A hand that has come to rest on wax pours nothing, wherever it came from.
      @path = [@hand.place()]
      @press(wax)
    }
    :drips if @ticks_still % 10 == 0 => @press(wax)
    else => []
  }
}

fn Gesture.flow_to(edit self, radius: F64, wax: Wax) -> List<Effect> {
  end = Disc { center: @hand, radius }
  drops = Blot.streak(@mark, end).drops(@wobble, point => {
    if @filmed.has(point.place().spot()) { trickle } else { @brush.tool.film }
  })

  splash = Splash(@brush.liquid, drops)
  parts = dam(splash, wax, @path)
  @mark = end
  @filmed = filmed_after(@filmed, splash, parts)
  @path = [@hand.place()]
  parts.map(part => Effect.pour(part))
}

// This is the rule that a hand that wavers on and off wax pours no fresh film. A spot that has had
// its film is remembered for as long as it's within the splash's shape, even while wax keeps the
// liquid from it. One that nothing has landed on yet still gets a film when the hand crosses over.
fn filmed_after(before: BitSet, splash: Splash, landed: [Splash]) -> BitSet {
  var filmed = BitSet()
  for drop in splash.drops {
    if before.has(drop.spot()) { filmed.add(drop.spot()) }
  }

  for part in landed {
    for drop in part.drops { filmed.add(drop.spot()) }
  }

  filmed
}

fn Gesture.rub(edit self) -> Band {
  Band { from: replace(edit @mark.center, @hand), to: @hand, radius: @mark.radius }
}

// One drip lands under the hand, and throws a few small ones around it.
fn Gesture.scatter(edit self) -> List<Effect> {
  radius = @brush.radius()
  var discs: List<Disc> = [Disc { center: @hand, radius: radius * blend(0.6, 1.1, @rng.float()) }]
  for _ in 0..@rng.between(2, 5) {
    angle = tau * @rng.float()
    center = @hand.moved(angle, radius * blend(1.5, 4.0, @rng.float()))
    discs.push(Disc { center, radius: 1.8 + 0.4 * radius * @rng.float().powi(3) })
  }

  @mark.center = @hand
  discs.map(disc => Effect.pour(@stamp(Blot.round(disc), Noise {
    ..@wobble,
    grid_spacing: 8.0 * radius,
  })))
}

fn Gesture.set_cup_down(edit self) -> Splash {
  @mark.center = @hand
  heavy = @hand.moved(tau * @rng.float(), @mark.radius)
  wobble = Noise { grid_spacing: 1.3 * @mark.radius, seed: @rng.next(), octaves: 3, gain: 0.3 }
  @stamp(:ring(@mark, 3.0 + 0.035 * @mark.radius, heavy), wobble)
}

fn Gesture.stamp(self, blot: Blot, wobble: Noise) -> Splash {
  Splash(@brush.liquid, blot.drops(wobble, _ => @brush.tool.film))
}
