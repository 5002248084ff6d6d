import ./helpers { square_splash }

test "a dry sheet comes back exactly" {
  sheet = Sheet.stained(List.filled_by(spot_count, spot => spot * spot % 70_001))
  expect decode(encode(sheet)) == sheet
}

test "a wet sheet comes back dry, with all of its grounds" {
  var sheet = Sheet()
  sheet.pour(square_splash(:espresso, 5, 0, 10))
  restored = decode(encode(sheet)) else panic("it's valid")
  expect restored.puddles.is_empty() and restored.grounds_poured == 180_000
  expect restored.stain[4..6] == [0, 1800]
}

test "a damaged file is refused" {
  bytes = encode(Sheet())
  expect decode(bytes[1..]) is none
  expect decode(bytes[..bytes.size - 1]) is none
  expect decode(concat([bytes, "x"])) is none

  var huge = concat([bytes[..bytes.size - 1]])
  leb128.put(edit huge, u64.max_value())
  expect decode(huge) is none
}
