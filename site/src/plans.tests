// Ways to write a plan by hand, and the plans that several tests share. random_plans.tests has the
// generated ones.
import ./geometry { Direction, Point, Pose }
import ./set/kinds { Kind }
import ./set/piece { Length, Name, Piece, Position, Turn, longest }
import ./set/plan { Plan }

pub fn sized(
  kind: Kind,
  x: Position,
  y: Position,
  width: Length,
  depth: Length = 10,
  turn: Turn = 0,
) -> Piece {
  Piece { ..Piece(kind, x, y), width, depth, turn }
}

pub fn prop(name: Name, x: Position, y: Position, side: Length = 20) -> Piece {
  Piece { ..sized(:prop, x, y, side, side), name }
}

// The place on the stage that's so far along a piece's width from its center, and toward its front.
pub fn point_on(piece: Piece, across: Int, out: Int) -> (Position, Position) {
  pose = Pose { center: Point(piece.x, -piece.y), across: Direction.at(F64(piece.turn) / 10.0) }
  at = pose.at(across, out)
  (at.x.clamp(0, longest), (-at.y).clamp(0, longest))
}

// This stage fills a landscape A3 sheet at exactly 1:40, so 4 cm is drawn as 1 mm. Its front left
// corner is 25 mm from the left of the sheet, and 248.5 mm from the top.
pub fn at_one_to_forty(pieces: [Piece]) -> Plan {
  var plan = Plan { ..Plan(), stage_width: 1480, stage_depth: 800 }
  for piece in pieces { _ = plan.pieces.add(piece) }
  plan
}

// These pieces on the floor of a stage of 10 m by 6 m.
pub fn ten_by_six(pieces: [Piece]) -> Plan {
  var plan = Plan { ..Plan(), stage_width: 1000, stage_depth: 600 }
  for piece in pieces { _ = plan.pieces.add(piece) }
  plan
}

// A base with things on it, on that same stage. Any pieces that it's among are added first.
pub fn base_with(base: Piece, things: [Piece], among: [Piece] = []) -> Plan {
  var plan = ten_by_six(among)
  base_id = plan.pieces.add(base)
  for thing in things {
    id = plan.pieces.add(thing)
    plan.pieces.stand(id, base_id)
  }

  plan
}

pub fn dining_table(things: [Piece]) -> Plan {
  base_with(Piece { ..sized(:table, 500, 300, 220, 100), name: "Dining table" }, things)
}

pub fn sideboard() -> Plan {
  base_with(Piece { ..sized(:cabinet, 300, 500, 180, 45), name: "Sideboard" }, [
    prop("Telephone", 350, 500), Piece(:lamp, 240, 500), prop("Clock", 300, 500),
  ])
}

pub fn cabinet_and_letter(name: Name) -> Plan {
  cabinet = Piece { ..sized(:cabinet, 500, 300, 220, 100), name }
  base_with(cabinet, [prop("Letter", 500, 300, side: 15)])
}

// Five stools that are so close along a bar that some of their labels need leaders.
pub fn bar_and_stools() -> Plan {
  var plan = Plan { ..Plan(), stage_width: 1200, stage_depth: 700, paper: :a4 }
  _ = plan.pieces.add(Piece { ..sized(:table, 900, 600, 400, 60), name: "Bar" })
  for i, x in [750, 825, 900, 975, 1050] {
    name = Name.of("Stool {i + 1}") else panic("that's a name")
    _ = plan.pieces.add(Piece { ..sized(:chair, x, 545, 35, 35, turn: 1800), name })
  }

  plan
}

// The only way to the safe's label is through an opening in front, which is 7.12 mm on the paper.
pub fn strongroom() -> Plan {
  var plan = Plan { ..Plan(), stage_width: 1000, stage_depth: 600, paper: :a4 }
  for piece in [
    Piece { ..sized(:prop, 500, 300, 20, 20), name: "Safe" },
    Piece { ..sized(:wall, 500, 360, 120), name: "Back" },
    Piece { ..sized(:wall, 440, 300, 120, turn: 900), name: "Left" },
    Piece { ..sized(:wall, 560, 300, 120, turn: 900), name: "Right" },
    Piece { ..sized(:wall, 380, 240, 200), name: "Front left" },
    Piece { ..sized(:wall, 620, 240, 200), name: "Front right" },
  ] {
    _ = plan.pieces.add(piece)
  }

  plan
}
