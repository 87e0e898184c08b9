// The ways to push a figure clear of something that it's too close to.
import ../geometry { Direction, Point, Shape, compass, nearest }
import ./figure { Figure }
import ./frame { Scale }
import ./sides

// Steps that would each take `mover` to `wanted` from one part of `other`, with the shortest first.
pub fn clear_of(
  mover: Figure,
  other: Figure,
  part_index: Size,
  wanted: Int,
  scale: Scale,
) -> List<Point> {
  (outline, part) = (mover.outline(), other.parts()[part_index])
  barrier = other.barriers(scale)[part_index]
  var directions = part.facings() + outline.facings() + compass
  if Direction.of(mover.pose.center.minus(other.pose.center)) is some(away) {
    directions.push(away)
  }

  side = sides.on_stage(mover, other, scale)
  steps = directions.filter_map(direction => {
    if side.is_against(direction) { return none }
    shortfall = F64(wanted) - part.gap_along(direction, outline)
    if other.piece.kind.role.is_barrier {
      if is_on_side(mover.home, barrier, direction) {
        some(direction.times(shortfall))
      } else {
        none
      }
    } else {
      step_apart(direction, shortfall, mover.home.minus(other.home))
    }
  })

  steps.sorted_by(step => step.length())
}

// A figure is only ever pushed to the side of a wall that it really stands on.
fn is_on_side(home: Point, line: Shape, side: Direction) -> Bool {
  // The corners were rounded, so one may be a little beyond a point that's right on the line.
  line.corners.all(corner => side.reach(corner) <= side.reach(home) + 2.0)
}

// A step that gains `shortfall` in a direction. It goes left only if the mover is already on the
// left, and likewise for the other three ways, since any other step would carry both along.
fn step_apart(direction: Direction, shortfall: F64, offset: Point) -> Point? {
  x = if direction.x * F64(offset.x) > 0.0 { direction.x } else { 0.0 }
  y = if direction.y * F64(offset.y) > 0.0 { direction.y } else { 0.0 }
  gain = x * x + y * y
  if gain < 0.1 { return none }
  Point(nearest(x * shortfall / gain), nearest(y * shortfall / gain))
}
