import ./helpers { sized }

const scale = Scale { per_cm: 250 }

test "only a side that's too small to feel is enlarged" {
  shelf = Figure.of(sized(:cabinet, 0, 0, 120, 18), scale)
  expect (shelf.width, shelf.depth, shelf.enlargement(scale)) == (30_000, 9000, 2.0)
  expect Figure.of(sized(:table, 0, 0, 120, 80), scale).enlargement(scale) == 1.0
  expect Figure.of(sized(:door, 0, 0, 90), scale).enlargement(scale) == 1.0
}

test "a table on a rug is measured to the rug's nearest edge" {
  rug = Figure.of(sized(:rug, 400, 400, 400, 200), scale)
  expect rug.gap(Figure.of(sized(:table, 400, 420, 120, 80), scale)) == 10_000 - outline_thickness
}
