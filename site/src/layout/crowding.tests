import ../set/piece { Piece }
import ./helpers { sized }

fn gaps(pieces: [Piece]) -> List<Int> {
  scale = Scale { per_cm: 250 }
  find(pieces.map(piece => Figure.of(piece, scale)), scale, 5000).map(found => max(found.gap, 0))
}

test "exactly a fingertip is enough" {
  table = sized(:table, 100, 100, 100, 100)
  expect gaps([table, sized(:table, 220, 100, 100, 100)]).is_empty()
  expect gaps([table, sized(:table, 219, 100, 100, 100)]) == [4750]
}

test "what's built together may touch, but furniture may not" {
  wall = sized(:wall, 300, 400, 400)
  expect gaps([wall, sized(:wall, 100, 200, 400, turn: 900)]).is_empty()
  expect gaps([wall, sized(:door, 300, 400, 90), sized(:steps, 300, 355, 90, 80)]).is_empty()
  expect gaps([wall, sized(:cabinet, 300, 375, 100, 40)]) == [250]
}

test "fixed pieces that come close without meeting are crowded" {
  expect gaps([sized(:wall, 300, 400, 400), sized(:wall, 300, 424, 400)]) == [4000]
  expect gaps([sized(:door, 300, 400, 90), sized(:window, 394, 400, 90)]) == [1000]
  expect gaps([sized(:platform, 300, 300, 400, 400), sized(:rug, 300, 300, 360, 200)]) == [4200]
}
