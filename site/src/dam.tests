import ./helpers { rectangle, splash_where }

type Near = Int where 0 <= it < 12
type Steps = List<(Near, Near)> where it.size >= 1
type Block = (Near, Near, Near, Near)

fn wax_on(blocks: [Block]) -> Wax {
  var wax = Wax()
  for (left, top, width, height) in blocks {
    for spot in rectangle(left, top, width, height) { wax.set(spot, true) }
  }

  wax
}

fn spots_of(parts: [Splash]) -> List<Int> {
  parts.flat_map(part => part.drops.map(drop => drop.spot())).sorted()
}

test "a splash that covers wax wets just what a slow flood from the path does" (
  across: List<(Near, Near, Near)>,
  down: List<(Near, Near, Near)>,
  holes: List<(Near, Near)>,
  steps: Steps,
) {
  set_time_limit(2m)
  splash = splash_where(:filter, (x, y) => x < 12 and y < 12 and (x == 6 or not holes.has((x, y))))
  var wax = wax_on([(6, 6, 1, 1)])
  for (x, y, length) in across {
    for spot in rectangle(x, y, length, 1) { wax.set(spot, true) }
  }

  for (x, y, length) in down {
    for spot in rectangle(x, y, 1, length) { wax.set(spot, true) }
  }

  path = steps.map(((x, y)) => Cell { x, y })
  open = spots_of([splash]).filter(spot => not wax.has(spot))
  var wet = open.filter(spot => path.any(step => step.spot() == spot))
  loop {
    spread =
      open.filter(spot => [0, 1, -1, sheet_width, -sheet_width].any(step => wet.has(spot + step)))
    if spread == wet { break }
    wet = spread
  }

  expect spots_of(dam(splash, wax, path)) == wet
}

test "a splash in two pieces that covers no wax lands whole, unless wax walls one off" {
  splash = splash_where(:filter, (x, y) => y < 5 and (x < 3 or 7 < x < 11))
  path = [Cell { x: 1, y: 1 }]
  expect dam(splash, wax_on([(5, 0, 1, each(0, 1, 4))]), path) == [splash]
  expect spots_of(dam(splash, wax_on([(5, 0, 1, 5)]), path))
    == rectangle(0, 0, 3, 5).map(it => Int(it))
}
