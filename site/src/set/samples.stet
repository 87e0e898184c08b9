// Finished sets, to show what the page does.
import ./kinds { Kind }
import ./piece { Length, Name, Piece, Position, Turn }
import ./plan { Plan }

pub fn morning_room() -> Plan {
  furnished(Plan { ..Plan(), title: "Earnest, act 1" }, [
    place(:wall, "Back wall", 450, 520, 700, 10),
    place(:wall, "Left wall", 55, 275, 498, 10, turn: 2804),
    place(:wall, "Right wall", 845, 275, 498, 10, turn: 796),
    place(:edge, "Front edge", 450, 0, 900, 10),
    place(:door, "Hall door", 540, 520, 110, 10),
    place(:window, "Window", 259, 520, 140, 10),
    place(:door, "Music room door", 34, 161, 85, 10, turn: 2804),
    place(:fireplace, "Fireplace", 826, 271, 130, 36, turn: 796),
    place(:sofa, "Sofa", 640, 215, 180, 80, turn: 250),
    place(:lamp, "Standard lamp", 762, 190, 20, 20),
    place(:round_table, "Tea table", 290, 200, 90, 90),
    place(:chair, "Jack's chair", 222, 200, 45, 45, turn: 2700),
    place(:chair, "Algy's chair", 358, 200, 45, 45, turn: 900),
    place(:prop, "Cake stand", 315, 140, 18, 18),
    place(:cabinet, "Sideboard", 700, 492, 130, 45),
    place(:plant, "Potted palm", 130, 488, 40, 40),
  ])
}

pub fn garret() -> Plan {
  furnished(Plan { ..Plan(), title: "La bohème, the garret", stage_width: 800, stage_depth: 500 }, [
    place(:wall, "Back wall", 400, 490, 780, 10),
    place(:wall, "Right wall", 790, 265, 450, 10, turn: 900),
    place(:curtain, "Curtain", 10, 265, 450, 10, turn: 2700),
    place(:edge, "Front edge", 400, 0, 800, 10),
    place(:window, "Skylight", 560, 490, 180, 10),
    place(:door, "Stair door", 790, 130, 85, 10, turn: 900),
    place(:platform, "Platform", 175, 365, 330, 250),
    place(:steps, "Steps", 270, 210, 90, 60),
    place(:bed, "Bed", 85, 388, 100, 190),
    place(:prop, "Candle", 148, 450, 8, 8),
    place(:table, "Writing table", 540, 300, 130, 75),
    place(:chair, "Rodolfo's chair", 630, 300, 42, 42, turn: 900),
    place(:prop, "Stove", 755, 455, 50, 50),
    place(:prop, "Easel", 120, 100, 60, 25, turn: 3300),
  ])
}

fn place(
  kind: Kind,
  name: Name,
  x: Position,
  y: Position,
  width: Length,
  depth: Length,
  turn: Turn = 0,
) -> Piece {
  Piece { ..Piece(kind, x, y), name, width, depth, turn }
}

fn furnished(take plan: Plan, pieces: [Piece]) -> Plan {
  for piece in pieces {
    _ = plan.pieces.add(piece) catch _ { panic("a sample has too many pieces") }
  }

  plan
}
