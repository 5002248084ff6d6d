import random
import ./cells { sheet_height, sheet_width }
import ./helpers { square_splash }
import ./reading { Reading }
import ./splash { Liquid }

test "a dry sheet comes back exactly" {
  sheet = Sheet.stained(List.filled_by(spot_count, spot => spot * spot % 70_001))
  expect decode(encode(sheet)) == sheet
}

type Near = Int where 0 <= it <= 40
type Step = pour(Liquid, Near, Near, Near) | wait(Near)
type Steps = List<Step> where it.size <= 12

test "any sheet comes back exactly, at any moment of its drying" (steps: Steps, is_far: Bool) {
  set_time_limit(3m)
  (left, top) = if is_far { (sheet_width - 60, sheet_height - 60) } else { (0, 0) }
  var sheet = Sheet(), rng = random.new(steps.size)
  for step in steps {
    match step {
      :pour(liquid, x, y, side) => sheet.pour(square_splash(liquid, left + x, top + y, side / 2))
      :wait(ticks) => for _ in 0..ticks { sheet.dry(edit rng) }
    }
  }

  is_same = decode(encode(sheet)) == sheet
  expect is_same
}

test "a wet sheet comes back dry, with all of its grounds" {
  var sheet = Sheet()
  sheet.pour(square_splash(:espresso, 5, 0, 10))
  restored = decode(encode(sheet)) else panic("it's valid")
  expect restored.puddles.is_empty() and restored.grounds_poured == 180_000
  expect restored.stain[4..6] == [0, 1800]
}

test "a damaged file is refused" {
  bytes = encode(Sheet())
  expect decode(bytes[1..]) is none
  expect decode(bytes[..bytes.size - 1]) is none
  expect decode(concat([bytes, "x"])) is none

  var huge = concat([bytes[..bytes.size - 1]])
  leb128.put(edit huge, u64.max_value())
  expect decode(huge) is none
}

// A file with this many grounds on each of the first spots, and none on the rest.
fn heaped_file(amount: u64, spots: Int) -> List<u8> {
  var bytes = concat([heading])
  for spot in 0..spot_count {
    leb128.put(edit bytes, if spot < spots { amount } else { 0 })
  }

  bytes
}

test "a file with too many grounds to count doesn't break the figures" {
  sheet = decode(heaped_file(1_000_000_000_000, 100_000)) else Sheet()
  expect Reading.of(sheet).settled() == "–"
}

test "any file that's accepted can be shown, wetted and dried" {
  amount = each(1, 4, 9) * 10.pow(each(6, 9, 12, 15))
  spots = each(1, 40 * sheet_width, spot_count)
  var sheet = decode(heaped_file(u64(amount), spots)) else {
    // A million on a spot is over a hundred times as much as it takes to look black.
    expect amount > 1_000_000
    return
  }

  var rng = random.new(1)
  sheet.pour(square_splash(:water, 0, 0, 40))
  while not sheet.puddles.is_empty() { sheet.dry(edit rng) }

  expect Reading.of(sheet).settled() == "100%"
}
