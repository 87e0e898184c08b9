// Finding the leaders that pass less than a fingertip from another piece or another leader.
import ../geometry { Shape }
import ./figure { Figure }
import ./tags { Tag }

// The numbers are positions among the figures.
pub type Neighbor = piece(Size) | leader(Size)

pub data TightLeader { owner: Size, nearest: Neighbor, gap: Int }

// The owner has a leader, which is nearer than `wanted` to another piece or to another leader.
pub spec fn is_tight(owner: Size, figures: [Figure], tags: [Tag?], wanted: Int) -> Bool {
  require owner < tags.size and tags.size == figures.size

  tags[owner]?.leader is some(line) and is_hemmed_in(line, owner, figures, tags, wanted)
}

spec fn is_hemmed_in(
  line: Shape,
  owner: Size,
  figures: [Figure],
  tags: [Tag?],
  wanted: Int,
) -> Bool {
  require tags.size == figures.size

  any i in 0..figures.size {
    i != owner
      and (short_of_piece(line, figures[i], wanted) is not none
        or short_of_leader(line, tags[i], wanted) is not none)
  }
}

// What the owner's leader comes nearest to, if that's less than it needs. On a tie it's a piece
// before a leader, and then the earlier one.
pub fn tightness(
  line: Shape,
  owner: Size,
  figures: [Figure],
  tags: [Tag?],
  wanted: Int,
) -> TightLeader? {
  require tags.size == figures.size
  claim (result is not none) == is_hemmed_in(line, owner, figures, tags, wanted)
  claim if result is some(tight) { tight.owner == owner }

  var pieces = List<TightLeader>(), lines = List<TightLeader>()
  for i in 0..figures.size {
    if i == owner { continue }
    if short_of_piece(line, figures[i], wanted) is some(gap) {
      pieces.push(TightLeader { owner, nearest: :piece(i), gap })
    }

    if short_of_leader(line, tags[i], wanted) is some(gap) {
      lines.push(TightLeader { owner, nearest: :leader(i), gap })
    }
  }

  (pieces + lines).min_by(tight => tight.gap)
}

// The gap from a line to a piece, if it's less than `wanted`.
fn short_of_piece(line: Shape, figure: Figure, wanted: Int) -> Int? {
  claim (result is not none)
    == (line.bounds().is_within(wanted, figure.bounds()) and figure.gap_to(line) < wanted)

  if not line.bounds().is_within(wanted, figure.bounds()) { return none }
  gap = figure.gap_to(line)
  if gap < wanted { gap } else { none }
}

fn short_of_leader(line: Shape, tag: Tag?, wanted: Int) -> Int? {
  claim (result is not none) == (tag?.leader is some(other) and line.gap(other) < wanted)

  gap = line.gap(try tag?.leader)
  if gap < wanted { gap } else { none }
}
