import ./helpers { cells_from }

test "eddies favor no direction" {
  var total = 0
  for byte in 0..256 { total += eddy_offset(u8(byte)) }

  expect total == 0 and eddy_offset(0) == -7 and eddy_offset(255) == 7
}

test "stirring carries grounds from the deep middle toward the thin edges" {
  row = "111122223333444455556666777788889999888877776666555544443333222211111"
  var cells = cells_from([row; 15], grounds: 10_000), rng = random.new(1)
  for _ in 0..200 { stir(edit cells, edit rng) }

  expect cells[0].grounds > 10_000 > cells[34].grounds
}
