const middle = Point { x: 500.0, y: 400.0 }
const no_wax = Wax()

fn start(tool: Tool, at: Point = middle) -> Gesture {
  Gesture(Brush { tool, liquid: :filter, size: 4 }, at, 5)
}

fn splashes(effects: [Effect]) -> List<Splash> {
  effects.map(effect => if effect is :pour(splash) { splash } else { panic("the tool pours") })
}

fn height_at(splash: Splash, x: Int) -> Int { splash.drops.count(drop => drop.x == x) }

test "a spill swells while it rests, up to three times its radius of 36" {
  var gesture = start(:spill)
  expect 57 <= height_at(splashes(gesture.press(no_wax))[0], 500) <= 87
  for _ in 0..80 { _ = gesture.linger(no_wax) }

  last = splashes(gesture.linger(no_wax))[0]
  expect 172 <= height_at(last, 500) <= 260
  expect last.drops.all(drop => drop.water == trickle)
}

test "a dragged spill thins to a neck, and leaves no gap" {
  var gesture = start(:spill)
  _ = gesture.press(no_wax)
  streak = splashes(gesture.move_to(Point { x: 900.0, y: 400.0 }, no_wax))[0]
  for x in 500..=900 by 10 { expect height_at(streak, x) > 0 }
  expect height_at(streak, 900) < 42
}

test "a cup leaves a ring with a dry middle, and only one until it's moved well away" {
  var gesture = start(:cup)
  ring = splashes(gesture.press(no_wax))[0]
  expect ring.drops.size > 3000
  for drop in ring.drops {
    expect 78.0 < middle.distance_to(Point { x: F64(drop.x), y: F64(drop.y) }) < 110.0
  }

  for _ in 0..30 { expect gesture.linger(no_wax).is_empty() }
  expect gesture.move_to(Point { x: 520.0, y: 400.0 }, no_wax).is_empty()
  expect gesture.move_to(Point { x: 580.0, y: 400.0 }, no_wax).size == 1
}

test "drips keep falling from a hand that rests" {
  var gesture = start(:drips), falls = 0
  expect gesture.press(no_wax).size >= 3
  for _ in 0..30 {
    if not gesture.linger(no_wax).is_empty() { falls += 1 }
  }

  expect falls == 3
}

test "any tool that pours can hang over a corner, and pours nothing far off the paper" {
  tool = Tool.all[each(0..4)]
  var at_corner = start(tool, at: Point { x: 1119.0, y: 0.0 })
  expect splashes(at_corner.press(no_wax))[0].water() > 0
  var outside = start(tool, at: Point { x: -900.0, y: 5000.0 })
  expect splashes(outside.press(no_wax)).all(splash => splash.drops.is_empty())
}
