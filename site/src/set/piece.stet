// One piece of a set, at its true size.
import ./kinds { Kind }
import ./labels { Label }

// Lengths on the stage are in centimeters, up to 50 m.
pub const longest = 5000

pub type Position = Int where 0 <= it <= longest
pub type Length = Int where 1 <= it <= longest

// In tenths of a degree, clockwise. Whole degrees would put the end of a long wall out by a hand.
pub type Turn = Int where 0 <= it < 3600

pub type Name = Text
  where not it.is_blank() and it.char_count() <= 60, "A name has 1 to 60 characters."

// The piece's center is `x` from the left of the stage and `y` from its front, as the audience sees
// it. Until it's turned, it faces the audience.
pub data Piece {
  key id: Int,
  kind: Kind,
  name: Name,
  label: Label,
  // A label that the describer typed is kept when the name changes.
  is_label_chosen: Bool = false,
  x: Position,
  y: Position,
  width: Length,
  depth: Length,
  turn: Turn = 0,
  // The id of the piece that it stands on, or none if it's on the floor.
  base: Int? = none,
}

// A piece of the usual size, which gets its own id and label when it's added to a set.
pub fn Piece.new(kind: Kind, x: Position, y: Position) -> Piece {
  Piece { id: 0, kind, name: kind.title, label: "aa", x, y, width: kind.width, depth: kind.depth }
}

// Only furniture is moved to make room. The rest are the landmarks that a reader finds it by.
pub fn Piece.is_movable(self) -> Bool { @kind.role == :furniture }

// This goes by width times depth, even for a piece that's round.
pub fn Piece.is_smaller_than(self, other: Piece) -> Bool {
  @width * @depth < other.width * other.depth
}

// As a table is by "Table" or "Table 2", but not by "Table lamp".
pub fn Piece.is_named_for_its_kind(self) -> Bool {
  number = @name.strip_prefix("{@kind.title} ") else return @name == @kind.title
  not number.is_empty() and number.bytes.all(digit => digit.is_digit())
}
