// The form in which a painting is kept between visits: a heading, and then each spot's grounds.
import leb128
import ./cells { Units, spot_count }
import ./sheet { Sheet }

const heading = "coffee rings 1\n"

// This would blacken the whole sheet over 500 times. A damaged file could have more, and its sums
// would overflow if they gathered on one spot.
const most_grounds = 5_000_000_000_000

// Grounds that are still afloat are written as if they had dried where they are.
pub fn encode(sheet: Sheet) -> List<u8> {
  var grounds = copy sheet.stain
  for puddle in sheet.puddles {
    for cell in puddle.cells { grounds[cell.spot()] += cell.grounds }
  }

  var bytes = concat([heading])
  for amount in grounds { leb128.put(edit bytes, u64(amount)) }

  bytes
}

pub fn decode(bytes: [u8]) -> Sheet? {
  claim if result is some(sheet) { sheet.grounds_poured <= most_grounds }

  body = try bytes.strip_prefix(heading)
  var stain = List<Units>(), at = 0, total = 0
  for _ in 0..spot_count {
    invariant total == stain.sum() and total <= most_grounds

    amount = try leb128.read(body, edit at)
    if amount > most_grounds - total { return none }
    total += Int(amount)
    stain.push(Int(amount))
  }

  if at == body.size { Sheet.stained(stain) } else { none }
}
