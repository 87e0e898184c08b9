import ../plans { sized }

// At 1:40, with a gap of 5 mm, in a field that ends 10 mm left of the stage.
fn shifts(pieces: [Piece]) -> List<(Int, Int)> {
  field = Rect { left: -10_000, top: -300_000, right: 400_000, bottom: 10_000 }
  spread(pieces, Scale { per_cm: 250 }, field, 5000)
    .map(figure => (figure.shift().x, figure.shift().y))
}

fn chair(x: Int, y: Int) -> Piece { sized(:chair, x, y, 40, 40) }

test "what has room isn't moved" {
  expect shifts([]).is_empty()
  expect shifts([chair(100, 100), chair(160, 100)]) == [(0, 0), (0, 0)]
}

test "two chairs that touch share the move, and stay level" {
  expect shifts([chair(100, 100), chair(140, 100)]) == [(-2600, 0), (2600, 0)]
  expect shifts([chair(100, 100), chair(100, 140)]) == [(0, 2600), (0, -2600)]
}

test "a chair moves out from a wall, on its own side" {
  wall = sized(:wall, 300, 400, 400)
  expect shifts([wall, chair(200, 380)]) == [(0, 0), (0, 6200)]
  expect shifts([wall, chair(200, 404)]) == [(0, 0), (0, -10_200)]
}

test "a chair stops short of passing a distant door, and its neighbor goes farther" {
  expect shifts([chair(100, 100), chair(140, 100), sized(:door, 144, 500, 90)])
    == [(-4452, 0), (748, 0), (0, 0)]
}

test "a lamp on a table is drawn beside it, on the side that it's nearer" {
  expect shifts([sized(:table, 300, 300, 80, 80), sized(:lamp, 280, 300, 20, 20)])
    == [(7350, 0), (-7350, 0)]
}

test "a chair that's mostly on a platform is moved right onto it" {
  expect shifts([sized(:platform, 300, 300, 400, 400), chair(492, 200)]) == [(0, 0), (-9000, 0)]
}

test "nothing is pushed out of the field" {
  expect shifts([sized(:table, 0, 100, 80, 80), chair(60, 100)]) == [(0, 0), (5200, 0)]
}

test "two pieces with the same center can't be parted" {
  expect shifts([chair(100, 100), chair(100, 100)]) == [(0, 0), (0, 0)]
}

test "a row of eight chairs opens up" {
  moves = shifts(List.filled_by(8, i => chair(300 + 40 * i, 100)))
  for i in 1..8 { expect moves[i].0 - moves[i - 1].0 >= 5000 }
}

test "a candle at the very edge of a platform stays on it" {
  expect shifts([sized(:platform, 300, 300, 400, 400), sized(:prop, 499, 200, 2, 2)])
    == [(0, 0), (-10_250, 0)]
}

test "a candle beside a narrow platform stays off it when that's enlarged" {
  expect shifts([sized(:platform, 300, 300, 20, 400), sized(:prop, 313, 200, 2, 2)])
    == [(0, 0), (10_950, 0)]
}

test "a piece that could only be parted by changing sides doesn't hold up the rest" {
  stuck: List<Piece> = [
    sized(:table, 700, 400, 600, 40, turn: 100),
    sized(:lamp, 940, 390, 20, 20),
    sized(:door, 940, 780, 90),
  ]
  expect shifts([chair(100, 100), chair(140, 100)] + stuck)[..2] == [(-2600, 0), (2600, 0)]
}
