// Shapes on the paper, and the gaps between them. Every length on the paper is a whole number of
// micrometers, with x running to the right and y running down from the top left corner.

pub const mm = 1000

// Sines aren't exact, so a point that's right on a line can measure this much to either side of it.
pub const hair = 0.000_001

pub data Point { x: Int, y: Int }

pub fn Point.new(x: Int, y: Int) -> Point { Point { x, y } }
pub fn Point.plus(self, other: Point) -> Point { Point(@x + other.x, @y + other.y) }
pub fn Point.minus(self, other: Point) -> Point { Point(@x - other.x, @y - other.y) }
pub fn Point.length(self) -> Int { nearest(F64(@x * @x + @y * @y).sqrt()) }

// The point that's `part` out of `whole` of the way to another.
pub fn Point.toward(self, other: Point, part: Int, whole: Int) -> Point {
  Point(@x + (other.x - @x) * part / whole, @y + (other.y - @y) * part / whole)
}

pub fn nearest(length: F64) -> Int { length.round().to_int() else panic("a length isn't finite") }

// A step of length 1.
pub data Direction { x: F64, y: F64 }

pub const compass: List<Direction> = [
  Direction { x: 1.0, y: 0.0 },
  Direction { x: -1.0, y: 0.0 },
  Direction { x: 0.0, y: 1.0 },
  Direction { x: 0.0, y: -1.0 },
]

pub fn Direction.of(step: Point) -> Direction? {
  length = F64(step.x * step.x + step.y * step.y).sqrt()
  if length == 0.0 { return none }
  Direction { x: F64(step.x) / length, y: F64(step.y) / length }
}

// Angles run clockwise, from pointing right.
pub fn Direction.at(degrees: F64) -> Direction {
  Direction { x: degrees.to_radians().cos(), y: degrees.to_radians().sin() }
}

pub fn Direction.opposite(self) -> Direction { Direction { x: -@x, y: -@y } }

pub fn Direction.times(self, length: F64) -> Point {
  Point(nearest(@x * length), nearest(@y * length))
}

// How far a point lies in this direction.
pub fn Direction.reach(self, point: Point) -> F64 { F64(point.x) * @x + F64(point.y) * @y }

// Where a shape is, and which way its width runs.
pub data Pose { center: Point, across: Direction }

// The way that it faces, which is down the paper until it's turned.
pub fn Pose.frontward(self) -> Direction { Direction { x: -@across.y, y: @across.x } }

// The place on the paper of a point that's measured from the center, before the shape was turned.
pub fn Pose.at(self, x: Int, y: Int) -> Point {
  Point(
    @center.x + nearest(F64(x) * @across.x - F64(y) * @across.y),
    @center.y + nearest(F64(x) * @across.y + F64(y) * @across.x),
  )
}

// How far a point is inside a box that has this pose, which is negative if it's outside. A round
// one has the shape that `Shape.round` gives.
pub fn Pose.depth_of(self, point: Point, width: Int, depth: Int, is_round: Bool) -> F64 {
  (offset, frontward) = (point.minus(@center), @frontward())
  radius = if is_round { F64(min(width, depth)) / 2.0 } else { 0.0 }
  x = @across.reach(offset).abs() - F64(width) / 2.0 + radius
  y = frontward.reach(offset).abs() - F64(depth) / 2.0 + radius
  radius - if x > 0.0 and y > 0.0 { (x * x + y * y).sqrt() } else { max(x, y) }
}

// The ways straight out from a point that's inside such a box, through the edge that's nearest to
// it. There are several on a tie, and none for a point that's on the edge or outside.
pub fn Pose.ways_out(
  self,
  point: Point,
  width: Int,
  depth: Int,
  is_round: Bool,
) -> List<Direction> {
  inside = @depth_of(point, width, depth, is_round)
  if inside <= hair { return [] }
  (offset, frontward) = (point.minus(@center), @frontward())
  (along, out) = (@across.reach(offset), frontward.reach(offset))
  straight = [
    (@across, F64(width) / 2.0 - along),
    (@across.opposite(), F64(width) / 2.0 + along),
    (frontward, F64(depth) / 2.0 - out),
    (frontward.opposite(), F64(depth) / 2.0 + out),
  ].filter(it => it.1 <= inside + hair)
  if not straight.is_empty() { return straight.map(it => it.0) }

  // The nearest edge is a curve, so the way out leads straight from the center of that.
  (long, deep) = (F64(max(width - depth, 0)) / 2.0, F64(max(depth - width, 0)) / 2.0)
  (x, y) = (along - along.clamp(-long, long), out - out.clamp(-deep, deep))
  (cos, sin) = (x / x.hypot(y), y / x.hypot(y))
  [Direction { x: cos * @across.x + sin * frontward.x, y: cos * @across.y + sin * frontward.y }]
}

pub data Rect { left: Int, top: Int, right: Int, bottom: Int }

pub fn Rect.width(self) -> Int { @right - @left }
pub fn Rect.height(self) -> Int { @bottom - @top }
pub fn Rect.center(self) -> Point { Point((@left + @right) / 2, (@top + @bottom) / 2) }

pub fn Rect.grown(self, margin: Int) -> Rect {
  Rect {
    left: @left - margin,
    top: @top - margin,
    right: @right + margin,
    bottom: @bottom + margin,
  }
}

pub fn Rect.shifted(self, step: Point) -> Rect {
  Rect {
    left: @left + step.x,
    top: @top + step.y,
    right: @right + step.x,
    bottom: @bottom + step.y,
  }
}

pub fn Rect.nearest_to(self, point: Point) -> Point {
  Point(min(max(point.x, @left), @right), min(max(point.y, @top), @bottom))
}

pub fn Rect.joined(self, other: Rect) -> Rect {
  Rect {
    left: min(@left, other.left),
    top: min(@top, other.top),
    right: max(@right, other.right),
    bottom: max(@bottom, other.bottom),
  }
}

pub fn Rect.holds(self, other: Rect) -> Bool {
  @left <= other.left and other.right <= @right and @top <= other.top and other.bottom <= @bottom
}

// A quick way to rule out most pairs of shapes, before measuring the gap between them.
pub fn Rect.is_within(self, distance: Int, other: Rect) -> Bool {
  other.left - @right < distance
    and @left - other.right < distance
    and other.top - @bottom < distance
    and @top - other.bottom < distance
}

pub fn Rect.shape(self) -> Shape {
  Shape {
    corners: [
      Point(@left, @top),
      Point(@right, @top),
      Point(@right, @bottom),
      Point(@left, @bottom),
    ],
  }
}

// Everything within `radius` of a convex polygon. With two corners it's a thick line, or a circle
// if they're the same point.
pub data Shape { corners: List<Point>, radius: Int = 0 } where corners.size >= 2

pub fn Shape.box(pose: Pose, width: Int, depth: Int) -> Shape {
  (x, y) = (width / 2, depth / 2)
  Shape { corners: [pose.at(-x, -y), pose.at(x, -y), pose.at(x, y), pose.at(-x, y)] }
}

// A circle, or if it's longer one way, two half circles with straight sides between them.
pub fn Shape.round(pose: Pose, width: Int, depth: Int) -> Shape {
  radius = min(width, depth) / 2
  (x, y) = (width / 2 - radius, depth / 2 - radius)
  Shape { corners: [pose.at(-x, -y), pose.at(x, y)], radius }
}

pub fn Shape.line(from: Point, to: Point, thickness: Int) -> Shape {
  Shape { corners: [from, to], radius: thickness / 2 }
}

pub fn Shape.bounds(self) -> Rect {
  var found = spot(@corners[0])
  for corner in @corners { found = found.joined(spot(corner)) }
  found.grown(@radius)
}

pub fn spot(point: Point) -> Rect {
  Rect { left: point.x, top: point.y, right: point.x, bottom: point.y }
}

pub fn Shape.sides(self) -> List<(Point, Point)> {
  List.filled_by(@corners.size, i => (@corners[i], @corners[(i + 1) % @corners.size]))
}

// The directions that the shape's straight sides face.
pub fn Shape.facings(self) -> List<Direction> {
  @sides().filter_map(((from, to)) => Direction.of(Point(to.y - from.y, from.x - to.x)))
}

// How far the shape's farthest point lies in a direction.
pub fn Shape.reach(self, direction: Direction) -> F64 {
  var farthest = direction.reach(@corners[0])
  for corner in @corners { farthest = max(farthest, direction.reach(corner)) }
  farthest + F64(@radius)
}

// The width of the empty band that's crossed by going in `direction` from this shape to the other.
pub fn Shape.gap_along(self, direction: Direction, other: Shape) -> F64 {
  -other.reach(direction.opposite()) - @reach(direction)
}

// The shortest distance between two shapes, which is negative if they overlap.
pub fn Shape.gap(self, other: Shape) -> Int { @widest_band(other).1 }

// The way across the widest empty band from this shape to the other, and how wide that is. It lies
// either along a side, or square to the line between two corners.
pub fn Shape.widest_band(self, other: Shape) -> (Direction, Int) {
  var directions = @facings() + other.facings().map(facing => facing.opposite()) + [compass[0]]
  for corner in @corners {
    directions.append(other.corners.filter_map(far => Direction.of(far.minus(corner))))
  }

  var (way, widest) = (compass[0], -F64.infinity())
  for direction in directions {
    width = @gap_along(direction, other)
    if width > widest { (way, widest) = (direction, width) }
  }

  (way, nearest(widest))
}

// The length of the longest piece of this line that touches none of the others, which count as
// having square corners.
pub fn Shape.longest_stretch_clear_of(self, others: [Shape]) -> Int {
  var (longest, reached) = (0.0, 0.0)
  for (start, end) in others.filter_map(other => @stretch_on(other)).sorted_by(it => it.0) {
    (longest, reached) = (max(longest, start - reached), max(reached, end))
  }

  nearest(max(longest, 1.0 - reached) * F64(@corners[1].minus(@corners[0]).length()))
}

// Where this line starts and stops touching another shape, from 0 at one end to 1 at the other.
fn Shape.stretch_on(self, other: Shape) -> (F64, F64)? {
  var (start, end) = (0.0, 1.0)
  for side in other.facings().flat_map(it => [it, Direction { x: -it.y, y: it.x }]) {
    room = other.reach(side) + F64(@radius) - side.reach(@corners[0])
    run = side.reach(@corners[1].minus(@corners[0]))
    if run > 0.0 { end = min(end, room / run) }
    if run < 0.0 { start = max(start, room / run) }
    if run == 0.0 and room < 0.0 { return none }
  }

  if start <= end { (start, end) } else { none }
}

// Whether the path from `from` to `to` goes from one side of a line to the other, between its ends.
pub fn crosses(from: Point, to: Point, line: Shape) -> Bool {
  (start, end) = (line.corners[0], line.corners[1])
  side_of(from, start, end) * side_of(to, start, end) < 0
    and side_of(start, from, to) * side_of(end, from, to) <= 0
}

fn side_of(point: Point, start: Point, end: Point) -> Int {
  ((end.x - start.x) * (point.y - start.y) - (end.y - start.y) * (point.x - start.x)).clamp(-1, 1)
}
