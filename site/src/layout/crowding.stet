// Finding the figures that have less than a fingertip between them.
import ../geometry { Shape }
import ./figure { Figure }
import ./frame { Scale }

// Pieces that are within this many centimeters of each other on the stage count as touching.
const touching = 10

// `first` and `second` are positions in a list of figures.
pub data Crowding { first: Size, second: Size, gap: Int }

pub fn find(figures: [Figure], scale: Scale, wanted: Int) -> List<Crowding> {
  claim every j in 0..figures.size {
    every i in 0..j {
      if tight_gap(figures[i], figures[j], scale, wanted) is not none {
        any found in result { found.first == i and found.second == j }
      }
    }
  }

  var crowded = List<Crowding>()
  for second, b in figures {
    for first in 0..second {
      if tight_gap(figures[first], b, scale, wanted) is some(gap) {
        crowded.push(Crowding { first, second, gap })
      }
    }
  }

  crowded
}

// The gap between two figures, if it's less than they need.
pub fn tight_gap(a: Figure, b: Figure, scale: Scale, wanted: Int) -> Int? {
  if not a.bounds().is_within(wanted, b.bounds()) { return none }
  gap = a.gap(b)
  if gap < wanted and not are_joined(a, b, scale) { gap } else { none }
}

// Walls meet at corners, a door is in its wall and steps lead up to a door. Such pieces are meant
// to touch on the paper too.
fn are_joined(a: Figure, b: Figure, scale: Scale) -> Bool {
  if a.piece.is_movable() or b.piece.is_movable() { return false }
  can_join = a.piece.kind.role.is_barrier
    or b.piece.kind.role.is_barrier
    or (a.piece.kind, b.piece.kind) is (:door, :steps) | (:steps, :door)
  can_join and true_parts(a, scale).any(part => {
    true_parts(b, scale).any(other => part.gap(other) <= touching * scale.per_cm)
  })
}

fn true_parts(figure: Figure, scale: Scale) -> List<Shape> {
  if figure.piece.kind.role == :floor { figure.parts() } else { [scale.true_outline(figure.piece)] }
}
