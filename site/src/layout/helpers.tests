// Plans for the tests of the layout.
import ../set/kinds { Kind }
import ../set/piece { Length, Piece, Position, Turn }
import ../set/plan { Gap, Paper, Plan }

pub fn sized(
  kind: Kind,
  x: Position,
  y: Position,
  width: Length,
  depth: Length = 10,
  turn: Turn = 0,
) -> Piece {
  Piece { ..Piece(kind, x, y), width, depth, turn }
}

// This stage fills a landscape A3 sheet at exactly 1:40, so 4 cm is drawn as 1 mm. Its front left
// corner is 25 mm from the left of the sheet, and 248.5 mm from the top.
pub fn at_one_to_forty(pieces: [Piece]) -> Plan {
  var plan = Plan { ..Plan(), stage_width: 1480, stage_depth: 800 }
  for piece in pieces { _ = plan.pieces.add(piece) }
  plan
}

pub data Doodle { kind: Kind, x: u8, y: u8, width: u8, depth: u8, turn: Turn }

// Any set, on a stage that's small enough for its pieces to get in each other's way.
pub data Sketch { doodles: List<Doodle>, paper: Paper, is_landscape: Bool, gap: Gap }
  where doodles.size <= 12

pub fn Sketch.plan(self) -> Plan {
  var plan = Plan { ..Plan(), paper: @paper, is_landscape: @is_landscape, gap: @gap }
  for it in @doodles {
    (width, depth) = (Int(it.width) + 1, Int(it.depth) + 1)
    _ = plan.pieces.add(sized(it.kind, Int(it.x) * 3, Int(it.y) * 2, width, depth, turn: it.turn))
  }

  plan
}
