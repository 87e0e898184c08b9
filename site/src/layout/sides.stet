// Which side of one piece another is on. The order of their centers doesn't settle that, since a
// lamp that's behind the downstage end of a slanted table is still in front of the table's center.
import ../geometry { Direction, Shape }
import ../set/scale { Scale }
import ./arrangement { farthest_move }
import ./figure { Figure }

// `x` is 1 for a piece that would run into the other by going straight left, -1 for one that would
// by going right, and otherwise 0. Likewise `y` is 1 if it's in front, and -1 if it's behind.
pub data Side { x: Int, y: Int }

// Whether this way out from the other piece leads to the opposite side of it.
pub fn Side.is_against(self, way: Direction) -> Bool {
  F64(@x) * way.x < 0.0 or F64(@y) * way.y < 0.0
}

// The side of `other` that `figure` is on, on the stage. Where they overlap, the smaller goes by
// its center, and of two of one size `other` does. If even that center is inside, it's on no side,
// and only the rule in tucks.stet can hold it to one.
pub fn true_side(figure: Figure, other: Figure, scale: Scale) -> Side {
  (shape, other_shape) = (scale.true_outline(figure.piece), scale.true_outline(other.piece))
  if side_of(shape, other_shape) is some(side) { return side }
  by_center = if figure.piece.is_smaller_than(other.piece) {
    side_of(Shape.line(figure.home, figure.home, 0), other_shape)
  } else {
    side_of(shape, Shape.line(other.home, other.home, 0))
  }

  by_center else Side { x: 0, y: 0 }
}

// This is none for shapes that overlap.
fn side_of(shape: Shape, other: Shape) -> Side? {
  (way, gap) = other.widest_band(shape)
  if gap < 0 { return none }
  (a, b) = (shape.bounds(), other.bounds())
  Side {
    x: if a.top <= b.bottom and b.top <= a.bottom { sign(way.x) } else { 0 },
    y: if a.left <= b.right and b.left <= a.right { sign(way.y) } else { 0 },
  }
}

fn sign(number: F64) -> Int {
  if number > 0.0 { 1 } else if number < 0.0 { -1 } else { 0 }
}

// Only pieces that are near each other can have been moved past each other.
fn have_swapped(a: Figure, b: Figure, scale: Scale) -> Bool {
  if not a.bounds().is_within(2 * farthest_move, b.bounds()) { return false }
  drawn = side_of(a.outline(), b.outline()) else return false
  truly = true_side(a, b, scale)
  drawn.x * truly.x < 0 or drawn.y * truly.y < 0
}

// No move has taken a piece from the left of another to its right, or from in front to behind.
pub spec fn keeps_sides(figures: [Figure], scale: Scale) -> Bool {
  every j in 0..figures.size {
    every i in 0..j {
      (figures[i].pose.center == figures[i].home and figures[j].pose.center == figures[j].home)
        or not have_swapped(figures[i], figures[j], scale)
    }
  }
}

pub fn have_any_swapped(figures: [Figure], scale: Scale) -> Bool {
  claim result or keeps_sides(figures, scale)

  for j, b in figures {
    for a in figures[..j] {
      if is_swapped_by_moving(a, b, scale) { return true }
    }
  }

  false
}

pub fn is_swapped_by_moving(a: Figure, b: Figure, scale: Scale) -> Bool {
  (a.pose.center != a.home or b.pose.center != b.home) and have_swapped(a, b, scale)
}
