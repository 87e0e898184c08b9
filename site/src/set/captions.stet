// A caption is a piece's name as it's written on the stage. This says where each goes, and which
// are left out so that others can be read. The units are `stage_mm`, and `pixel` is about the size
// of a pixel on the screen.
import ../geometry { Direction, Point, Pose, Shape }
import ./piece { Piece }
import ./scale { stage_mm }

// In pixels.
pub const font_size = 13
const line_height = 15

pub data Placing { center: Point, degrees: Int, is_on_piece: Bool = false }

// A name runs along the back of a wall or a door. Otherwise it's on its piece if it fits, or else
// in front.
pub fn placing(piece: Piece, pixel: Int) -> Placing {
  (pose, upright) = (stage_mm.pose(piece), (piece.turn / 10 + 90) % 180 - 90)
  (width, depth) = (piece.width * stage_mm.per_cm, piece.depth * stage_mm.per_cm)
  if not piece.kind.role.has_depth {
    Placing { center: pose.at(0, -16 * pixel), degrees: upright }
  } else if piece.kind.role == :zone {
    Placing { center: pose.at(0, depth / 2 - 12 * pixel), degrees: upright }
  } else if piece.name.char_count() * 7 * pixel < width and 16 * pixel < depth {
    Placing { center: pose.center, degrees: upright, is_on_piece: true }
  } else {
    front = stage_mm.true_outline(piece).bounds().bottom
    Placing { center: Point(pose.center.x, front + 10 * pixel), degrees: 0 }
  }
}

// A base and its things share a `group`, which is the base's id.
data Caption { id: Int, group: Int, box: Shape }

// The ids of the pieces whose names are shown. Among a base and its things, the selected piece gets
// room first, then the base, and then the rest in the order of `pieces`.
pub fn shown(pieces: [Piece], selected: Int?, pixel: Int) -> List<Int> {
  var kept = List<Caption>()
  for piece in pieces.sorted_by(it => (it.id != selected, it.base is not none)) {
    caption = Caption { id: piece.id, group: piece.base else piece.id, box: box_of(piece, pixel) }
    if not kept.any(other => other.group == caption.group and overlap(other.box, caption.box)) {
      kept.push(caption)
    }
  }

  kept.map(caption => caption.id)
}

fn overlap(a: Shape, b: Shape) -> Bool { a.bounds().is_within(0, b.bounds()) and a.gap(b) < 0 }

fn box_of(piece: Piece, pixel: Int) -> Shape {
  at = placing(piece, pixel)
  width = piece.name.chars.list().sum(advance) * font_size * pixel / 100
  Shape.box(
    Pose { center: at.center, across: Direction.at(F64(at.degrees)) },
    width,
    line_height * pixel,
  )
}

// About how wide a character is in bold type, in hundredths of the font's size. The font is the
// device's own, so this can't be exact.
fn advance(character: Char) -> Int {
  match character {
    'f' | 'i' | 'j' | 'l' | 'r' | 't' | 'I' | ' ' | '.' | ',' | '\'' | '-' => 34
    'm' | 'w' | 'M' | 'W' => 94
    'A'..='Z' => 74
    'a'..='z' | '0'..='9' => 60
    // From here on are the scripts of East Asia, and emoji.
    _ if character >= '\u{2e80}' => 110
    else => 70
  }
}
