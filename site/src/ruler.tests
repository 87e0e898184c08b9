// A plain way to measure, which shares no code with the layout's. It takes the nearest point of one
// side to another, where the layout looks for the widest empty band.
import ./geometry { Point, Rect, Shape }

// The distance between two shapes, which is 0 if they touch or overlap.
pub fn distance(a: Shape, b: Shape) -> F64 {
  if encloses(a, b.corners[0]) or encloses(b, a.corners[0]) { return 0.0 }
  var least = F64.infinity()
  for i, start in a.corners {
    for j, other_start in b.corners {
      least = min(least, between_sides(start, after(a, i), other_start, after(b, j)))
    }
  }

  max(least - F64(a.radius + b.radius), 0.0)
}

// The least distance from any of `these` to any of `those`, or `limit` if none are that close.
pub fn least_distance(these: [Shape], those: [Shape], limit: Int) -> F64 {
  boxes = those.map(box_of)
  var least = F64(limit)
  for shape in these {
    box = box_of(shape)
    for i, other in those {
      if may_be_within(limit, box, boxes[i]) { least = min(least, distance(shape, other)) }
    }
  }

  least
}

pub fn speck(point: Point) -> Shape { Shape { corners: [point, point] } }

pub fn box_of(shape: Shape) -> Rect {
  var (left, top) = (shape.corners[0].x, shape.corners[0].y)
  var (right, bottom) = (left, top)
  for corner in shape.corners {
    (left, right) = (min(left, corner.x), max(right, corner.x))
    (top, bottom) = (min(top, corner.y), max(bottom, corner.y))
  }

  Rect {
    left: left - shape.radius,
    top: top - shape.radius,
    right: right + shape.radius,
    bottom: bottom + shape.radius,
  }
}

pub fn may_be_within(limit: Int, a: Rect, b: Rect) -> Bool {
  max(max(a.left - b.right, b.left - a.right), max(a.top - b.bottom, b.top - a.bottom)) <= limit
}

fn after(shape: Shape, i: Size) -> Point { shape.corners[(i + 1) % shape.corners.size] }

// This is positive on one side of the line through `start` and `end`, and negative on the other.
fn lean(point: Point, start: Point, end: Point) -> F64 {
  F64((end.x - start.x) * (point.y - start.y) - (end.y - start.y) * (point.x - start.x))
}

fn encloses(shape: Shape, point: Point) -> Bool {
  var (is_left_of_all, is_right_of_all) = (true, true)
  for i, corner in shape.corners {
    side = lean(point, corner, after(shape, i))
    (is_left_of_all, is_right_of_all) =
      (is_left_of_all and side < 0.0, is_right_of_all and side > 0.0)
  }

  is_left_of_all or is_right_of_all
}

fn between_sides(a: Point, b: Point, c: Point, d: Point) -> F64 {
  if lean(a, c, d) * lean(b, c, d) < 0.0 and lean(c, a, b) * lean(d, a, b) < 0.0 { return 0.0 }
  min(min(to_side(a, c, d), to_side(b, c, d)), min(to_side(c, a, b), to_side(d, a, b)))
}

fn to_side(point: Point, start: Point, end: Point) -> F64 {
  (x, y) = (F64(point.x - start.x), F64(point.y - start.y))
  (run, rise) = (F64(end.x - start.x), F64(end.y - start.y))
  if start == end { return x.hypot(y) }
  along = ((x * run + y * rise) / (run * run + rise * rise)).clamp(0.0, 1.0)
  (x - along * run).hypot(y - along * rise)
}

test "the ruler gives distances that were worked out by hand" {
  square = Rect { left: 0, top: 0, right: 10, bottom: 10 }.shape()
  expect [Point(13, 14), Point(5, -2), Point(5, 5)].map(it => distance(square, speck(it)))
    == [5.0, 2.0, 0.0]
  expect distance(square, Shape.line(Point(-5, 5), Point(15, 5), 0)) == 0.0
  expect distance(square, Shape.line(Point(-5, 15), Point(15, 15), 4)) == 3.0
  expect least_distance([square], [speck(Point(30, 0)), speck(Point(0, 17))], 9) == 7.0
  expect least_distance([square], [speck(Point(30, 0))], 9) == 9.0
}
