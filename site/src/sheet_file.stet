// The form in which a painting is kept between visits: a heading, and then each spot's grounds.
import leb128
import ./cells { Units, spot_count }
import ./sheet { Sheet }

const heading = "coffee rings 1\n"

// No painting comes near this on one spot. A damaged file could, and its total would overflow.
const most_grounds = 1_000_000_000_000

// Grounds that are still afloat are written as if they had dried where they are.
pub fn encode(sheet: Sheet) -> List<u8> {
  var grounds = copy sheet.stain
  for puddle in sheet.puddles {
    for cell in puddle.cells { grounds[cell.spot()] += cell.grounds }
  }

  var bytes = concat([heading])
  for amount in grounds { leb128.put(edit bytes, u64(amount)) }

  bytes
}

pub fn decode(bytes: [u8]) -> Sheet? {
  body = try bytes.strip_prefix(heading)
  var stain = List<Units>(), at = 0
  for _ in 0..spot_count {
    amount = try leb128.read(body, edit at)
    if amount > most_grounds { return none }
    stain.push(Int(amount))
  }

  if at == body.size { Sheet.stained(stain) } else { none }
}
