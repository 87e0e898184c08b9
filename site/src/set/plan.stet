// Everything that a describer decides. It's what is saved, and what Undo steps through.
import json { Json }
import ./piece { Name, longest }
import ./pieces { Pieces }

// The sides are in micrometers.
pub table Paper | title: Str             | short_side: Int | long_side: Int {
  a4            | "A4"                   | 210_000         | 297_000
  a3            | "A3"                   | 297_000         | 420_000
  letter        | "Letter, 8½ × 11 in"   | 215_900         | 279_400
  braille       | "Braille, 11 × 11½ in" | 279_400         | 292_100
  tabloid       | "Tabloid, 11 × 17 in"  | 279_400         | 431_800
}

pub type StageLength = Int where 100 <= it <= longest

// The space to leave for a fingertip, in millimeters.
pub type Gap = Int where 3 <= it <= 10

pub data Plan {
  title: Name = "Untitled set",
  stage_width: StageLength = 900,
  stage_depth: StageLength = 550,
  paper: Paper = :a3,
  is_landscape: Bool = true,
  gap: Gap = 5,
  pieces: Pieces,
}

Plan is Json

pub fn Plan.new() -> Plan { Plan { pieces: Pieces() } }

// The plan as it would be if the things on bases weren't there.
pub fn Plan.on_the_floor(self) -> Plan { Plan { ..self, pieces: @pieces.on_the_floor() } }
