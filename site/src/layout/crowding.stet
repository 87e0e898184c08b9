// Finding the figures that have less than a fingertip between them.
import ../geometry { Shape }
import ./figure { Figure }
import ./frame { Scale }

// Pieces that are within this many centimeters of each other on the stage count as touching.
const touching = 10

// `first` and `second` are positions in a list of figures.
pub data Crowding { first: Size, second: Size, gap: Int }

pub fn find(figures: [Figure], scale: Scale, wanted: Int) -> List<Crowding> {
  claim every second in 0..figures.size {
    every first in 0..second {
      if tight_gap(figures[first], figures[second], scale, wanted) is some(gap) {
        result.has(Crowding { first, second, gap })
      }
    }
  }

  var crowded = List<Crowding>()
  for second in 0..figures.size { crowded.append(with_earlier(figures, second, scale, wanted)) }

  crowded
}

fn with_earlier(figures: [Figure], second: Size, scale: Scale, wanted: Int) -> List<Crowding> {
  claim every first in 0..second { is_found(result, figures, first, second, scale, wanted) }

  var crowded = List<Crowding>()
  for first in 0..second {
    gap = tight_gap(figures[first], figures[second], scale, wanted) else continue
    crowded.push(Crowding { first, second, gap })
  }

  crowded
}

spec fn is_found(
  crowded: [Crowding],
  figures: [Figure],
  first: Size,
  second: Size,
  scale: Scale,
  wanted: Int,
) -> Bool {
  require first < second < figures.size

  gap = tight_gap(figures[first], figures[second], scale, wanted) else return true
  crowded.has(Crowding { first, second, gap })
}

// The gap between two figures, if it's less than they need.
pub fn tight_gap(a: Figure, b: Figure, scale: Scale, wanted: Int) -> Int? {
  if not a.bounds().is_within(wanted, b.bounds()) { return none }
  gap = a.gap(b)
  if gap < wanted and not are_joined(a, b, scale) { gap } else { none }
}

// Walls meet at corners, a door is in its wall and steps lead up to a door. Such pieces are meant
// to touch on the paper too.
fn are_joined(a: Figure, b: Figure, scale: Scale) -> Bool {
  if a.piece.is_movable() or b.piece.is_movable() { return false }
  can_join = a.piece.kind.role.is_barrier
    or b.piece.kind.role.is_barrier
    or (a.piece.kind, b.piece.kind) is (:door, :steps) | (:steps, :door)
  can_join and true_parts(a, scale).any(part => {
    true_parts(b, scale).any(other => part.gap(other) <= touching * scale.per_cm)
  })
}

fn true_parts(figure: Figure, scale: Scale) -> List<Shape> {
  if figure.piece.kind.role == :floor { figure.parts() } else { [scale.true_outline(figure.piece)] }
}
