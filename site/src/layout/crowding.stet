// Finding the figures that have less than a fingertip between them.
import ../geometry { Shape }
import ../set/kinds { Kind }
import ../set/piece { Piece }
import ../set/scale { stage_fine }
import ./figure { Figure }

// Pieces that are within 10 cm of each other count as touching. The rest allows for rounding.
const touching = 10 * stage_fine.per_cm + 5

// `first` and `second` are positions in a list of figures.
pub data Crowding { first: Size, second: Size, gap: Int }

spec fn is_short(a: Figure, b: Figure, wanted: Int) -> Bool {
  a.bounds().is_within(wanted, b.bounds()) and a.gap(b) < wanted
}

// The only pairs that are let off. The kinds are spelled out, so that no change to their roles can
// let off any more.
spec fn may_touch(a: Piece, b: Piece) -> Bool {
  (is_built_onto(a.kind, b.kind) or is_built_onto(b.kind, a.kind)) and meet_on_stage(a, b)
}

spec fn is_built_onto(a: Kind, b: Kind) -> Bool {
  match b {
    :wall | :curtain | :edge | :rug | :platform =>
      a is :wall | :curtain | :edge | :rug | :platform | :door | :window | :fireplace | :steps
    :door => a == :steps
    else => false
  }
}

pub spec fn is_crowded(pair: Crowding, figures: [Figure], wanted: Int) -> Bool {
  pair.first < pair.second < figures.size
    and tight_gap(figures[pair.first], figures[pair.second], wanted) == pair.gap
}

pub fn find(figures: [Figure], wanted: Int) -> List<Crowding> {
  claim every second in 0..figures.size {
    every first in 0..second {
      if tight_gap(figures[first], figures[second], wanted) is some(gap) {
        result.has(Crowding { first, second, gap })
      }
    }
  }

  claim every pair in result { is_crowded(pair, figures, wanted) }

  var crowded = List<Crowding>()
  for second in 0..figures.size { crowded.append(with_earlier(figures, second, wanted)) }

  crowded
}

fn with_earlier(figures: [Figure], second: Size, wanted: Int) -> List<Crowding> {
  claim every first in 0..second { is_found(result, figures, first, second, wanted) }
  claim every pair in result { is_crowded(pair, figures, wanted) }

  var crowded = List<Crowding>()
  for first in 0..second {
    gap = tight_gap(figures[first], figures[second], wanted) else continue
    crowded.push(Crowding { first, second, gap })
  }

  crowded
}

spec fn is_found(
  crowded: [Crowding],
  figures: [Figure],
  first: Size,
  second: Size,
  wanted: Int,
) -> Bool {
  require first < second < figures.size

  gap = tight_gap(figures[first], figures[second], wanted) else return true
  crowded.has(Crowding { first, second, gap })
}

// The gap between two figures, if it's less than they need.
pub fn tight_gap(a: Figure, b: Figure, wanted: Int) -> Int? {
  claim (result is not none) == (is_short(a, b, wanted) and not may_touch(a.piece, b.piece))
  claim if result is some(gap) { gap == a.gap(b) }

  // Furniture is never let off, and two doors or windows are never left to feel like one.
  claim if is_short(a, b, wanted) and result is none {
    not a.piece.is_movable()
      and not b.piece.is_movable()
      and not (a.piece.kind is :door | :window and b.piece.kind is :door | :window)
  }

  if not a.bounds().is_within(wanted, b.bounds()) { return none }
  gap = a.gap(b)
  if gap < wanted and not are_joined(a.piece, b.piece) { gap } else { none }
}

// Walls meet at corners, a door is in its wall and steps lead up to a door. Such pieces are meant
// to touch on the paper too.
pub fn are_joined(a: Piece, b: Piece) -> Bool {
  claim result == may_touch(a, b)

  if a.is_movable() or b.is_movable() { return false }
  can_join = a.kind.role.is_barrier
    or b.kind.role.is_barrier
    or (a.kind, b.kind) is (:door, :steps) | (:steps, :door)
  can_join and meet_on_stage(a, b)
}

fn meet_on_stage(a: Piece, b: Piece) -> Bool {
  others = true_parts(b)
  true_parts(a).any(part => others.any(other => part.gap(other) <= touching))
}

// A piece may stand on a rug or a platform without meeting it, so only the edge of those counts.
fn true_parts(piece: Piece) -> List<Shape> {
  if piece.kind.role == :zone {
    stage_fine.true_edges(piece)
  } else {
    [stage_fine.true_outline(piece)]
  }
}
