const square = Bounds { left: -8, top: 4, right: 16, bottom: 28 }

test "a blur spreads a point into a tent, and keeps its total" {
  var field = Field(square, :fine)
  field.add(0, 10, 81.0)
  field.blur(1)
  for index, expected in [0.0, 3.0, 6.0, 9.0, 6.0, 3.0, 0.0] {
    expect field.at(index - 3, 10).is_near(expected, 1e-9)
    expect field.at(0, index + 7).is_near(expected, 1e-9)
  }

  expect field.at(2, 12).is_near(1.0, 1e-9)
}

test "a blur may be wider than the field" {
  var field = Field(Bounds { left: 0, top: 0, right: 1, bottom: 1 }, :fine)
  field.add(0, 0, 625.0)
  expect field.blurred(2).at(0, 0).is_near(1.0, 1e-9)
}

test "a coarse field gives back a slope exactly" {
  field = Field.sampled(square, (x, y) => 2.0 * x + y)
  expect field.smooth_at(-3, 9).is_near(3.0, 1e-9)
  expect field.smooth_at(6, 20).is_near(32.0, 1e-9)
}
