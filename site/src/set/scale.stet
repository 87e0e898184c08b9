// A piece's true place and outline, as geometry. Every scale sees the stage as the paper does, with
// the audience at the bottom, so the farther back a piece is, the less its y is.
import ../geometry { Direction, Point, Pose, Shape, mm }
import ./piece { Piece }

// A centimeter of the stage is a whole number of units, so scaling never rounds a center. `origin`
// is where the stage's front left corner is.
pub data Scale { per_cm: Int, origin: Point = Point(0, 0) } where per_cm >= 1

// These three measure the stage itself, so that the paper has no say in the answer. They differ
// only in their unit, which matters because a point that's been turned is rounded to a whole one.

// For a center, which is always kept to the centimeter.
pub const stage_cm = Scale { per_cm: 1 }

// For what's drawn on the screen and dragged there. The edge of a piece 45 cm wide is then exact.
pub const stage_mm = Scale { per_cm: 10 }

// For the gap between two outlines, where a millimeter's rounding could take a pair past a limit.
pub const stage_fine = Scale { per_cm: 1000 }

// The way that a piece's width runs, once it's turned by so many tenths of a degree.
pub fn heading(turn: Int) -> Direction { Direction.at(F64(turn) / 10.0) }

// The point that's so many centimeters from the left of the stage, and from its front.
pub fn Scale.point(self, x: Int, y: Int) -> Point {
  Point(@origin.x + x * @per_cm, @origin.y - y * @per_cm)
}

pub fn Scale.center(self, piece: Piece) -> Point { @point(piece.x, piece.y) }

pub fn Scale.pose(self, piece: Piece) -> Pose {
  Pose { center: @center(piece), across: heading(piece.turn) }
}

// The area that a piece really takes up.
pub fn Scale.true_outline(self, piece: Piece) -> Shape {
  (pose, width, depth) = (@pose(piece), piece.width * @per_cm, piece.depth * @per_cm)
  if piece.kind.is_round { Shape.round(pose, width, depth) } else { Shape.box(pose, width, depth) }
}

// The four sides of a rug or a platform, as lines with no thickness.
pub fn Scale.true_edges(self, piece: Piece) -> List<Shape> {
  @true_outline(piece).sides().map(((from, to)) => Shape.line(from, to, 0))
}

// What a length at this scale stands for on the stage, to the nearest centimeter.
pub fn Scale.to_cm(self, length: Int) -> Int { (length + @per_cm / 2).floor_div(@per_cm) }

// The 40 of "about 1:40", for a scale on the paper.
pub fn Scale.ratio(self) -> Int { @to_cm(10 * mm) }
