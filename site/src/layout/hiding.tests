import ../plans { sized }
import ../set/kinds { Kind }
import ../set/piece { Piece }
import ../set/scale { Scale }

// The positions of the pieces that are hidden at 1:40, where 4 cm is drawn as 1 mm.
fn hidden(pieces: [Piece]) -> List<Int> {
  figures = pieces.map(piece => Figure.of(piece, Scale { per_cm: 250 }))
  List.filled_by(pieces.size, i => i).filter(i => hidden_by(figures, i, 5000) is not none)
}

fn centered(kind: Kind, width: Int, depth: Int = 10) -> Piece {
  sized(kind, 300, 400, width, depth)
}

test "a door or a window wipes out a line that's no longer, however they're turned" {
  (line, opening) = (each(Kind.curtain, Kind.wall, Kind.edge), each(Kind.door, Kind.window))
  turn = each(0, 900, 1234)
  pair = [line, opening].map(kind => Piece { ..centered(kind, 90), turn })
  expect hidden(pair) == [0] and hidden(pair.reversed()) == [1]
}

test "a curtain needs 6 mm clear of a door, and a wall 3 mm" {
  // A line that's clear of a door is at least half of its own thickness away.
  expect [164, 162].map(width => hidden([centered(:curtain, width), centered(:door, 100)]).size)
    == [0, 1]
  expect [132, 130].map(width => hidden([centered(:wall, width), centered(:door, 100)]).size)
    == [0, 1]
}

test "it can take two pieces to hide a third" {
  (wall, door, curtain) =
    (centered(:wall, 200), sized(:door, 250, 400, 100), sized(:curtain, 350, 400, 100))
  expect hidden([wall, door]).is_empty() and hidden([wall, curtain]).is_empty()
  expect hidden([wall, door, curtain]) == [0]
}

test "a curtain cuts into a wall if it was added later, and is otherwise under it" {
  expect hidden([centered(:wall, 400), centered(:curtain, 100)]).is_empty()
  expect hidden([centered(:curtain, 100), centered(:wall, 400)]) == [0]
}

test "a thin line is lost in a wall, and two of a kind are lost in each other" {
  expect hidden([centered(:wall, 200), centered(:edge, 200)]) == [1]
  expect hidden([centered(:wall, 200), centered(:wall, 200)]) == [0, 1]
  expect hidden([centered(:rug, 200, 100), centered(:platform, 200, 100)]) == [0, 1]
}

test "steps wipe out a rug, and a door wipes out shallow steps" {
  expect hidden([centered(:steps, 200, 200), centered(:rug, 60, 60)]) == [1]
  expect hidden([centered(:steps, 90, 30), centered(:door, 90)]) == [0]
}

test "a fireplace wipes out a rug, and swallows a wall" {
  expect hidden([centered(:fireplace, 200, 200), centered(:rug, 60, 60)]) == [1]
  expect hidden([centered(:fireplace, 200, 80), sized(:wall, 300, 432, 150)]) == [1]
}

test "what's built in the usual ways isn't hidden" {
  sides: List<Piece> = [
    sized(:wall, 250, 400, 100, turn: 900),
    sized(:wall, 350, 400, 100, turn: 900),
  ]
  back = sized(:wall, 300, 450, 100)
  expect hidden(sides + [centered(:steps, 100, 100), sized(:door, 300, 450, 100)]).is_empty()
  expect hidden(sides + [back, centered(:platform, 100, 100)]).is_empty()
  expect hidden(sides + [back, sized(:fireplace, 300, 425, 90, 40)]).is_empty()
  expect hidden([centered(:wall, 400), centered(:curtain, 200), centered(:window, 120)]).is_empty()
}

test "a line needs the whole gap beside it, unless some of it is out in the open" {
  // Walls that are 20 cm apart have 3 mm between them.
  beside = [sized(:wall, 300, 400, 400), sized(:wall, 300, 420, 200)]
  figures = beside.map(piece => Figure.of(piece, Scale { per_cm: 250 }))
  expect hidden_by(figures, 1, 3000) is none and hidden_by(figures, 1, 4000) == [0]
  expect hidden([beside[0], sized(:wall, 450, 420, 200)]).is_empty()
  expect hidden([beside[0], sized(:wall, 300, 420, 40, turn: 900)]).is_empty()
}

test "what's measured flush with a wall's face isn't hidden" {
  wall = sized(:wall, 300, 455, 400)
  for kind in [Kind.platform, :rug, :steps, :fireplace] {
    expect hidden([wall, sized(:door, 150, 455, 90), centered(kind, 400, 100)]).is_empty()
  }
}
