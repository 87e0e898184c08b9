// Plans for the tests of the layout.
import ../set/kinds { Kind }
import ../set/piece { Length, Piece, Position, Turn }
import ../set/plan { Plan }

pub fn sized(
  kind: Kind,
  x: Position,
  y: Position,
  width: Length,
  depth: Length = 10,
  turn: Turn = 0,
) -> Piece {
  Piece { ..Piece(kind, x, y), width, depth, turn }
}

// This stage fills a landscape A3 sheet at exactly 1:40, so 4 cm is drawn as 1 mm. Its front left
// corner is 25 mm from the left of the sheet, and 248.5 mm from the top.
pub fn at_one_to_forty(pieces: [Piece]) -> Plan {
  var plan = Plan { ..Plan(), stage_width: 1480, stage_depth: 800 }
  for piece in pieces { _ = plan.pieces.add(piece) }
  plan
}
