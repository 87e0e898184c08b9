import random
import ./ruler

fn pose(x: Int, y: Int, degrees: F64 = 0.0) -> Pose {
  Pose { center: Point(x, y), across: Direction.at(degrees) }
}

test "gaps that were worked out by hand" {
  square = Shape.box(pose(0, 0), 2000, 2000)
  expect square.gap(Shape.box(pose(5000, 500), 2000, 2000)) == 3000
  expect square.gap(Shape.box(pose(5000, 6000), 2000, 2000)) == 5000
  expect square.gap(Shape.box(pose(5000, 0, 45.0), 2000, 2000)) == 2586
  expect square.gap(Shape.round(pose(4000, 5000), 2000, 2000)) == 4000
  expect square.gap(Shape.line(Point(-9000, 3000), Point(9000, 3000), 1000)) == 1500
  expect square.gap(square) == -2000
}

expect pose(100, 100, 90.0).at(10, 0) == Point(100, 110)
expect Shape.round(pose(0, 0), 40, 10).bounds() == Rect { left: -20, top: -5, right: 20, bottom: 5 }

test "a path crosses a line only between its ends" {
  wall = Shape.line(Point(0, 0), Point(100, 0), 2)
  expect crosses(Point(50, -5), Point(60, 5), wall)
  expect crosses(Point(100, -5), Point(100, 5), wall)
  expect not crosses(Point(101, -5), Point(101, 5), wall)
  expect not crosses(Point(50, -5), Point(50, -1), wall)
}

test "the longest clear stretch of a line is between what it touches, or at an end" {
  line = Shape.line(Point(0, 0), Point(1000, 0), 20)
  posts = [800, 100, 150].map(x => Shape.box(pose(x, 0), 100, 100))
  expect line.longest_stretch_clear_of(posts) == 530
  expect line.longest_stretch_clear_of(posts[..1]) == 740
  expect line.longest_stretch_clear_of(posts[1..]) == 790
  expect [20, 21].map(y => line.longest_stretch_clear_of([
    Shape.line(Point(0, y), Point(600, y), 20),
  ])) == [380, 1000]
}

data Sample { x: u8, y: u8, width: u8, depth: u8, degrees: u8, is_round: Bool }

fn Sample.shape(self) -> Shape {
  placed = pose(Int(@x) * 200, Int(@y) * 200, F64(@degrees))
  (width, depth) = (2000 + Int(@width) * 50, 2000 + Int(@depth) * 50)
  if @is_round { Shape.round(placed, width, depth) } else { Shape.box(placed, width, depth) }
}

// Points all the way round a shape's polygon, no more than 0.25 mm apart.
fn walk(shape: Shape) -> List<Point> {
  shape.sides().flat_map(((from, to)) => List.filled_by(60, i => {
    Point(from.x + (to.x - from.x) * i / 60, from.y + (to.y - from.y) * i / 60)
  }))
}

fn surrounds(shape: Shape, point: Point) -> Bool {
  shape.sides().all(((from, to)) => side_of(point, from, to) > 0)
}

// An overlap of less than half a micrometer rounds to a gap of 0.
fn grazes(shape: Shape, point: Point) -> Bool {
  shape.sides()
    .any(((from, to)) => ruler.distance(Shape.line(from, to, 0), ruler.speck(point)) < 0.5)
}

test "a corner that's barely inside another shape touches it" {
  a = Sample { x: 25, y: 68, width: 10, depth: 111, degrees: 163, is_round: false }.shape()
  b = Sample { x: 73, y: 83, width: 0, depth: 250, degrees: 81, is_round: false }.shape()
  expect surrounds(a, b.corners[0]) or surrounds(b, a.corners[0])
  expect (grazes(a, b.corners[0]) or grazes(b, a.corners[0])) and a.gap(b) == 0
}

test "a gap is the distance between the two nearest points" (first: Sample, second: Sample) {
  (a, b) = (first.shape(), second.shape())
  far_points = walk(b)
  var closest = Int.max_value()
  for near in walk(a) {
    for far in far_points { closest = min(closest, far.minus(near).length()) }
  }

  measured = closest - a.radius - b.radius
  if surrounds(a, b.corners[0]) or surrounds(b, a.corners[0]) {
    expect a.gap(b) < 0 or (a.gap(b) == 0 and (grazes(a, b.corners[0]) or grazes(b, a.corners[0])))
  } else {
    expect a.gap(b) <= measured + 2
    expect max(a.gap(b), 0) >= measured - 250
  }
}

// Generated numbers are mostly small, and shapes that are made from them mostly overlap.
test "a gap is what a plain ruler measures, to a micrometer" (seed: u32) {
  var rng = random.new(seed)
  shapes = List.filled_by(12, _ => {
    degrees = if rng.chance(0.5) { 90 * rng.below(4) } else { rng.below(360) }
    placed = pose(rng.below(20) * 2000, rng.below(20) * 2000, F64(degrees))
    (width, depth) = (rng.between(1000, 30_000), rng.between(1000, 9000))
    match rng.below(4) {
      0 => Shape.line(placed.at(0, 0), placed.at(width, 0), depth)
      1 => Shape.round(placed, depth, depth)
      else => Shape.box(placed, width, depth)
    }
  })

  for a in shapes {
    for b in shapes {
      expect (F64(max(a.gap(b), 0)) - ruler.distance(a, b)).abs() <= 1.0
    }
  }
}
