import ../plans { sized }

const one_to_forty = Scale { per_cm: 250 }

test "only a side that's too small to feel is enlarged" {
  shelf = Figure.of(sized(:cabinet, 0, 0, 120, 18), one_to_forty)
  expect (shelf.width, shelf.depth, shelf.enlargement(one_to_forty)) == (30_000, 9000, 2.0)
  expect Figure.of(sized(:table, 0, 0, 120, 80), one_to_forty).enlargement(one_to_forty) == 1.0
  expect Figure.of(sized(:door, 0, 0, 90), one_to_forty).enlargement(one_to_forty) == 1.0
}

test "a table on a rug is measured to the rug's nearest edge" {
  rug = Figure.of(sized(:rug, 400, 400, 400, 200), one_to_forty)
  expect rug.gap(Figure.of(sized(:table, 400, 420, 120, 80), one_to_forty))
    == 10_000 - outline_thickness
}
