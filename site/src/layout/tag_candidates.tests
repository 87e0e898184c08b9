import ../plans { sized }
import ../set/scale { Scale }

test "a place beside a piece is 2 mm nearer to it than a label may be to any other" {
  gap = each(3..=10) * 1000
  chair = Figure.of(sized(:chair, 0, 0, 40, 40), Scale { per_cm: 250 })
  beside = candidates(chair, gap).filter(tag => tag.leader is none)

  // Each is 10 micrometers farther, to allow for rounding.
  expect beside.map(tag => chair.gap_to(tag.box.shape())).min() == max(gap, 5000) - 2000 + 10
}
