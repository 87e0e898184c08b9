// The ways to push a figure clear of something that it's too close to.
import ../geometry { Direction, Point, Shape, compass, nearest }
import ../set/scale { Scale }
import ./axis { least_lead }
import ./figure { Figure }
import ./sides
import ./tucks

// With less of its direction left than this, a step would be over three times as long as the room
// that it makes, since it runs almost along the other piece. With none left, it would be endless.
const least_gain = 0.1

// Steps that would each take `mover` to `wanted` from one part of `other`, with the shortest first.
pub fn clear_of(
  mover: Figure,
  other: Figure,
  part_index: Size,
  wanted: Int,
  scale: Scale,
) -> List<Point> {
  ways = tucks.ways_apart(mover.piece, other.piece)
  steps = if other.piece.kind.role.is_barrier {
    clear_of_barrier(mover, other, part_index, wanted, scale)
  } else if ways.is_empty() {
    clear_of_piece(mover, other, wanted, scale)
  } else {
    ways.filter_map(way => step_out(way, mover, other, wanted, scale))
  }

  steps.sorted_by(step => step.length())
}

// A figure is only ever pushed to the side of a wall, or of a rug's edge, that it really stands on.
fn clear_of_barrier(
  mover: Figure,
  other: Figure,
  part_index: Size,
  wanted: Int,
  scale: Scale,
) -> List<Point> {
  (part, line) = (other.parts()[part_index], other.barriers(scale)[part_index])
  outline = mover.outline()
  directions_from(part, mover, other, scale)
    .filter(direction => is_on_side(mover.home, line, direction))
    .map(direction => direction.times(F64(wanted) - part.gap_along(direction, outline)))
}

fn is_on_side(home: Point, line: Shape, side: Direction) -> Bool {
  // The corners were rounded, so one may be a little beyond a point that's right on the line.
  line.corners.all(corner => side.reach(corner) <= side.reach(home) + 2.0)
}

// Any other piece has just one part, which is its outline.
fn clear_of_piece(mover: Figure, other: Figure, wanted: Int, scale: Scale) -> List<Point> {
  (outline, part) = (mover.outline(), other.outline())
  directions_from(part, mover, other, scale).filter_map(direction => {
    step_apart(direction, F64(wanted) - part.gap_along(direction, outline), mover, other)
  })
}

// The directions that are worth trying, less any that lead to the wrong side of `other`.
fn directions_from(part: Shape, mover: Figure, other: Figure, scale: Scale) -> List<Direction> {
  var directions = part.facings() + mover.outline().facings() + compass
  if Direction.of(mover.pose.center.minus(other.pose.center)) is some(away) {
    directions.push(away)
  }

  side = sides.true_side(mover, other, scale)
  directions.filter(direction => not side.is_against(direction))
}

// A step that makes up `shortfall` in a direction. It goes left only if the mover is already on the
// left, and likewise for the other three ways, since any other step would carry both along. `gain`
// is how much of the direction that leaves, from 0 to 1.
fn step_apart(direction: Direction, shortfall: F64, mover: Figure, other: Figure) -> Point? {
  offset = mover.home.minus(other.home)
  x = if direction.x * F64(offset.x) > 0.0 { direction.x } else { 0.0 }
  y = if direction.y * F64(offset.y) > 0.0 { direction.y } else { 0.0 }
  gain = x * x + y * y
  if gain < least_gain { return none }
  Point(nearest(x * shortfall / gain), nearest(y * shortfall / gain))
}

// Where one is tucked under the other, they part square to its edge, as far as the order of their
// centers lets them. The rest of the way is straight across the paper, or up or down it.
fn step_out(way: Direction, mover: Figure, other: Figure, wanted: Int, scale: Scale) -> Point? {
  shortfall = F64(wanted) - other.outline().gap_along(way, mover.outline())
  (square, drawn) = (way.times(shortfall), mover.pose.center.minus(other.pose.center))
  lead = least_lead(scale.per_cm)
  step = Point(
    short_of_passing(square.x, drawn.x, (mover.piece.x - other.piece.x) * lead),
    short_of_passing(square.y, drawn.y, (other.piece.y - mover.piece.y) * lead),
  )
  if step == square { return step }
  step.plus(try step_apart(way, shortfall - way.reach(step), mover, other))
}

// As much of a step as leaves the offset between two centers no nearer to zero than `least`.
fn short_of_passing(step: Int, offset: Int, least: Int) -> Int {
  if least > 0 {
    max(step, least - offset)
  } else if least < 0 {
    min(step, least - offset)
  } else {
    0
  }
}
