// Turns the movements of the sketcher's hand into splashes, and into lines of wax.
import bitset { BitSet }
import math { tau }
import random { Rng }
import extra/perlin { Noise }
import ./blot { Band, Blot, Disc, Point }
import ./cells { Cell, Units }
import ./dam { dam }
import ./field { blend }
import ./splash { Liquid, Splash }
import ./wax { Wax }

// The radii are at the two ends of the size scale. `film` is the water that lands on each spot.
pub table Tool | label: Str | smallest: F64 | largest: F64 | film: Units {
  spill        | "Spill"    | 12.0          | 84.0         | 1000
  spoon        | "Spoon"    | 3.5           | 12.5         | 1000
  drips        | "Drips"    | 5.0           | 32.0         | 1100
  cup          | "Cup"      | 40.0          | 202.0        | 800
  wax          | "Wax"      | 2.0           | 30.0         | 0
  scraper      | "Scraper"  | 2.0           | 30.0         | 0
}

pub fn Tool.pours(self) -> Bool { @film > 0 }

pub type BrushSize = Int where 1 <= it <= 10

pub data Brush { tool: Tool, liquid: Liquid, size: BrushSize }

pub fn Brush.radius(self) -> F64 { blend(@tool.smallest, @tool.largest, F64(@size - 1) / 9.0) }

// A stream thins to this share of the brush's radius as it's dragged, and swells to this many times
// that radius where it rests. That's what makes pools with necks between them.
const thinnest_stream = 0.45
const widest_stream = 3.0

// The water that a stream adds to a spot that it was already on.
const trickle = 8

pub type Motion = press(Brush, Point) | move(Point) | lift

// What a gesture does to the sheet.
pub type Effect = pour(Splash) | wax(Band) | scrape(Band)

// A press, with whatever follows it until the hand lifts.
pub type Gesture {
  brush: Brush,
  rng: Rng,
  wobble: Noise,
  hand: Point,
  mark: Disc,  // Where the tool last touched the paper.
  // The spots that the stream is over and has wetted. One that wax has kept dry still gets a film.
  stream: BitSet = BitSet(),
  // Where the hand has been since the stream last landed. It may have gone around a corner of wax
  // that a straight line from the mark would cut.
  path: List<Cell>,
  ticks_still: Int = 0,
}

pub fn Gesture.new(brush: Brush, hand: Point, seed: u64) -> Gesture {
  wobble = Noise { grid_spacing: 5.5 * brush.radius(), seed, octaves: 3, gain: 0.25 }
  Gesture {
    brush,
    rng: random.new(seed),
    wobble,
    hand,
    mark: Disc { center: hand, radius: brush.radius() },
    path: [hand.cell()],
  }
}

pub fn Gesture.press(edit self, wax: Wax) -> List<Effect> {
  match @brush.tool {
    :spill | :spoon => @flow_to(@mark.radius, wax)
    :drips => @scatter()
    :cup => [:pour(@set_cup_down())]
    :wax => [:wax(@rub())]
    :scraper => [:scrape(@rub())]
  }
}

pub fn Gesture.move_to(edit self, hand: Point, wax: Wax) -> List<Effect> {
  if @brush.tool is :spill | :spoon { @path.append(@hand.path_to(hand)) }
  @hand = hand
  radii_moved = hand.distance_to(@mark.center) / @brush.radius()
  if radii_moved < spacing(@brush.tool) { return [] }
  @ticks_still = 0
  match @brush.tool {
    :spill | :spoon => {
      thinnest = thinnest_stream * @brush.radius()
      @flow_to(blend(thinnest, @mark.radius, (-0.45 * radii_moved).exp()), wax)
    }
    :drips | :cup | :wax | :scraper => @press(wax)
  }
}

// How many radii the hand moves between one mark and the next. Less than that counts as resting.
table spacing(tool: Tool) -> F64 {
  :spill           => 0.08
  :spoon           => 0.3
  :drips           => 3.5
  :cup             => 0.7
  :wax or :scraper => 0.001
}

// Lets one tick pass with the hand still down.
pub fn Gesture.linger(edit self, wax: Wax) -> List<Effect> {
  @ticks_still += 1
  match @brush.tool {
    :spill | :spoon if @ticks_still > 2 => {
      // The area grows at a steady rate.
      swollen = (@mark.radius.powi(2) + 0.14 * @brush.radius().powi(2)).sqrt()
      @mark.radius = min(swollen, widest_stream * @brush.radius())

      // A hand that has come to rest on wax pours nothing, wherever it came from.
      @path = [@hand.cell()]
      @press(wax)
    }
    :drips if @ticks_still % 10 == 0 => @press(wax)
    else => []
  }
}

fn Gesture.flow_to(edit self, radius: F64, wax: Wax) -> List<Effect> {
  end = Disc { center: @hand, radius }
  drops = Blot.streak(@mark, end).drops(@wobble, point => {
    if @stream.has(point.cell().spot()) { trickle } else { @brush.tool.film }
  })

  splash = Splash(@brush.liquid, drops)
  parts = dam(splash, wax, @path)
  var stream = BitSet()
  for drop in splash.drops {
    if @stream.has(drop.spot()) { stream.add(drop.spot()) }
  }

  for part in parts {
    for drop in part.drops { stream.add(drop.spot()) }
  }

  @mark = end
  @stream = stream
  @path = [@hand.cell()]
  parts.map(part => Effect.pour(part))
}

fn Gesture.rub(edit self) -> Band {
  Band { from: replace(edit @mark.center, @hand), to: @hand, radius: @mark.radius }
}

// One drip lands under the hand, and throws a few small ones around it.
fn Gesture.scatter(edit self) -> List<Effect> {
  radius = @brush.radius()
  var discs: List<Disc> = [Disc { center: @hand, radius: radius * blend(0.6, 1.1, @rng.float()) }]
  for _ in 0..@rng.between(2, 5) {
    angle = tau * @rng.float()
    center = @hand.moved(angle, radius * blend(1.5, 4.0, @rng.float()))
    discs.push(Disc { center, radius: 1.8 + 0.4 * radius * @rng.float().powi(3) })
  }

  @mark.center = @hand
  discs.map(disc => Effect.pour(@stamp(Blot.round(disc), Noise {
    ..@wobble,
    grid_spacing: 8.0 * radius,
  })))
}

fn Gesture.set_cup_down(edit self) -> Splash {
  @mark.center = @hand
  heavy = @hand.moved(tau * @rng.float(), @mark.radius)
  wobble = Noise { grid_spacing: 1.3 * @mark.radius, seed: @rng.next(), octaves: 3, gain: 0.3 }
  @stamp(:ring(@mark, 3.0 + 0.035 * @mark.radius, heavy), wobble)
}

fn Gesture.stamp(self, blot: Blot, wobble: Noise) -> Splash {
  Splash(@brush.liquid, blot.drops(wobble, _ => @brush.tool.film))
}
