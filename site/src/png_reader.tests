// Just enough of a PNG reader to see what a canvas has saved, since this kit has no png library.
import cursor/low_bits { Reader }

// Returns four bytes for each pixel, which are red, green, blue and alpha.
pub fn pixels_of(file: [u8]) -> List<u8> {
  expect file[24..29] == [8, 6, 0, 0, 0]  // 8-bit color with alpha, and not interlaced.
  var packed = List<u8>(), at = 8
  while file.be32(at) is some(size) {
    if file[at + 4..at + 8] == "IDAT".bytes { packed.extend(file[at + 8..][..Int(size)]) }
    at += Int(size) + 12
  }

  width: Int = file.be32(16) else panic("the header was read above")
  unfiltered(inflated(packed[2..]), 4 * width)
}

// Each row begins with the way in which its bytes were guessed, and then has the guesses' errors.
fn unfiltered(rows: [u8], line: Int) -> List<u8> {
  var pixels = List<u8>()
  for row in rows.chunks(line + 1) {
    for column, error in row[1..] {
      at = pixels.size
      left: Int = if column >= 4 { pixels[at - 4] } else { 0 }
      above: Int = if at >= line { pixels[at - line] } else { 0 }
      corner: Int = if column >= 4 and at >= line { pixels[at - line - 4] } else { 0 }
      guess = match row[0] {
        0 => 0
        1 => left
        2 => above
        3 => (left + above) / 2
        else => [left, above, corner].min_by(it => (left + above - corner - it).abs())
          else panic("there are three")
      }

      pixels.push(u8.wrap(guess + error))
    }
  }

  pixels
}

// A Huffman code. Each key is a symbol's bits with a 1 in front, so that it has their length too.
data Code { symbols: Map<Int, Int> }

fn Code.new(lengths: [Int]) -> Code {
  var symbols = Map<Int, Int>(), bits = 1
  for wanted in 1..=15 {
    bits *= 2
    for symbol, length in lengths {
      if length != wanted { continue }
      symbols[bits] = symbol
      bits += 1
    }
  }

  Code { symbols }
}

fn Code.next(self, edit reader: Reader) -> Int {
  var bits = 1
  loop {
    bits = 2 * bits + reader.unsigned(1)
    if @symbols.get(bits) is some(symbol) { return symbol }
  }
}

// Undoes DEFLATE, as RFC 1951 describes it.
fn inflated(packed: [u8]) -> List<u8> {
  var reader = low_bits.reader(packed), bytes = List<u8>(), is_last = false
  while not is_last {
    is_last = reader.unsigned(1) == 1
    kind = reader.unsigned(2)
    if kind == 0 {
      _ = reader.align()
      for _ in 0..reader.unsigned(32) % 65_536 { bytes.push(u8(reader.unsigned(8))) }
      continue
    }

    (symbols, distances) = if kind == 1 { fixed_codes() } else { read_codes(edit reader) }
    loop {
      symbol = symbols.next(edit reader)
      if symbol == 256 { break }
      if symbol < 256 {
        bytes.push(u8(symbol))
      } else {
        length = if symbol == 285 { 258 } else { 3 + amount(edit reader, symbol - 257, 4) }
        back = 1 + amount(edit reader, distances.next(edit reader), 2)
        for _ in 0..length { bytes.push(bytes[bytes.size - back]) }
      }
    }
  }

  bytes
}

// Lengths and distances come in groups of symbols, each with one more extra bit than the last.
fn amount(edit reader: Reader, symbol: Int, group: Int) -> Int {
  if symbol < group { return symbol }
  extra_bits = symbol / group - 1
  ((group + symbol % group) << extra_bits) + reader.unsigned(extra_bits)
}

fn fixed_codes() -> (Code, Code) {
  lengths = List.filled(144, 8) + List.filled(112, 9) + List.filled(24, 7) + List.filled(8, 8)
  (Code(lengths), Code([5; 30]))
}

const length_order = [16, 17, 18, 0, 8, 7, 9, 6, 10, 5, 11, 4, 12, 3, 13, 2, 14, 1, 15]

fn read_codes(edit reader: Reader) -> (Code, Code) {
  symbol_count = 257 + reader.unsigned(5)
  total = symbol_count + 1 + reader.unsigned(5)
  var first_lengths = [0; 19], lengths = List<Int>()
  for index in 0..4 + reader.unsigned(4) { first_lengths[length_order[index]] = reader.unsigned(3) }

  code = Code(first_lengths)
  while lengths.size < total {
    match code.next(edit reader) {
      16 => lengths.grow_by(3 + reader.unsigned(2), lengths[lengths.size - 1])
      17 => lengths.grow_by(3 + reader.unsigned(3), 0)
      18 => lengths.grow_by(11 + reader.unsigned(7), 0)
      length => lengths.push(length)
    }
  }

  (Code(lengths[..symbol_count]), Code(lengths[symbol_count..]))
}

// These are the parts that a browser may not happen to use. zlib made the first two.
expect inflated([1, 3, 0, 252, 255, 99, 117, 112]) == "cup".bytes
expect inflated([75, 41, 202, 44, 80, 72, 129, 17, 0]) == "drip drip drip".bytes

test unfiltered {
  [0, 9, 8, 7, 6, 5, 1, 1, 1, 1, 1, 1], 5   => [9, 8, 7, 6, 5, 1, 1, 1, 1, 2]
  [0, 9, 8, 7, 6, 5, 2, 1, 1, 1, 1, 255], 5 => [9, 8, 7, 6, 5, 10, 9, 8, 7, 4]
  [0, 9, 8, 7, 6, 5, 3, 1, 1, 1, 1, 1], 5   => [9, 8, 7, 6, 5, 5, 5, 4, 4, 6]
  [0, 9, 8, 7, 6, 5, 4, 4, 1, 1, 1, 1], 5   => [9, 8, 7, 6, 5, 13, 9, 8, 7, 10]
}
