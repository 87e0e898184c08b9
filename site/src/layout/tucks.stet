// Furniture on the floor is *tucked* under a larger piece there if its center is inside that piece,
// as a chair's is that's pushed in at a table. It's on no side of it, as sides.stet has them, and
// belongs at the nearest edge.
//
// That rule is here in two forms. `keeps_to` is the plain one. The claims are about it, and
// spreading passes over any round that breaks it. With that alone, one chair that had no room would
// spoil every round, and nothing else would be parted. So each shove is first put to `Tuck.allows`,
// which is the same rule made quick. No claim depends on that one, and a test compares the two.
import ../geometry { Direction, Point, hair }
import ../set/piece { Piece }
import ../set/scale { stage_cm }
import ./crowding { tight_gap }
import ./figure { Figure }

// The ways that lead `a` straight out from under `b`, or off it if `b` is the one that's tucked.
// There are none unless one is tucked under the other.
pub fn ways_apart(a: Piece, b: Piece) -> List<Direction> {
  if not is_floor_furniture(a) or not is_floor_furniture(b) { return [] }
  if a.is_smaller_than(b) { return ways_out(a, b) }
  if b.is_smaller_than(a) { return ways_out(b, a).map(way => way.opposite()) }
  []
}

fn is_floor_furniture(piece: Piece) -> Bool { piece.is_movable() and piece.base is none }

fn ways_out(smaller: Piece, larger: Piece) -> List<Direction> {
  // This is asked of every pair in every round, and most are too far apart to be worth a sine.
  apart = max((smaller.x - larger.x).abs(), (smaller.y - larger.y).abs())
  if 2 * apart > larger.width + larger.depth { return [] }

  (pose, center) = (stage_cm.pose(larger), stage_cm.center(smaller))
  pose.ways_out(center, larger.width, larger.depth, larger.kind.is_round)
}

// The tucked one's center hasn't crossed the other's middle line, and either all of it is beyond
// the line of the edge or they're crowded.
fn keeps_to(way: Direction, a: Figure, b: Figure, gap: Int) -> Bool {
  way.reach(a.pose.center.minus(b.pose.center)) >= -hair
    and (b.outline().gap_along(way, a.outline()) >= 0.0 or tight_gap(a, b, gap) is not none)
}

fn has_strayed(a: Figure, b: Figure, gap: Int) -> Bool {
  if a.pose.center == a.home and b.pose.center == b.home { return false }
  ways = ways_apart(a.piece, b.piece)
  not ways.is_empty() and not ways.any(way => keeps_to(way, a, b, gap))
}

// No move has taken a tucked piece from its own side.
pub spec fn keeps_tucks(figures: [Figure], gap: Int) -> Bool {
  require gap <= Int.max_value()

  every j in 0..figures.size {
    every i in 0..j { not has_strayed(figures[i], figures[j], gap) }
  }
}

pub fn have_any_strayed(figures: [Figure], gap: Int) -> Bool {
  claim result or keeps_tucks(figures, gap)

  for j, b in figures {
    for a in figures[..j] {
      if has_strayed(a, b, gap) { return true }
    }
  }

  false
}

// The positions of a pair of which one is tucked under the other, with their ways apart. Each way
// has the distance between their centers at which the tucked one is wholly beyond that edge.
pub data Tuck { first: Size, second: Size, ways: List<(Direction, F64)> }

pub fn find(figures: [Figure]) -> List<Tuck> {
  var found = List<Tuck>()
  for second, b in figures {
    for first, a in figures[..second] {
      offset = a.pose.center.minus(b.pose.center)
      ways = ways_apart(a.piece, b.piece)
        .map(way => (way, way.reach(offset) - b.outline().gap_along(way, a.outline())))
      if not ways.is_empty() { found.push(Tuck { first, second, ways }) }
    }
  }

  found
}

// Whether `keeps_to` would hold for one of the ways, with the first's center this far from the
// second's. It's asked at every shove, so the gap is measured only if there's no quicker way to
// tell.
pub fn Tuck.allows(self, offset: Point, figures: [Figure], gap: Int) -> Bool {
  if @ways.all(((way, _)) => way.reach(offset) < -hair) { return false }
  if @ways.any(((way, clear)) => way.reach(offset) >= clear) { return true }
  (a, b) = (figures[@first], figures[@second])
  is_plainly_crowded(a, b, offset, gap)
    or is_plainly_crowded(b, a, offset, gap)
    or tight_gap(a.moved_to(b.pose.center.plus(offset)), b, gap) is not none
}

// This goes by the largest circle that `a` holds. It allows a little for rounding.
fn is_plainly_crowded(a: Figure, b: Figure, offset: Point, gap: Int) -> Bool {
  inside = b.pose.depth_of(b.pose.center.plus(offset), b.width, b.depth, b.piece.kind.is_round)
  -inside < F64(min(a.width, a.depth) / 2 + gap - 5)
}
