// Each piece is drawn on the side of the others that it's on. What's true is worked out from the
// stage's own measurements, and what's drawn is measured with the ruler.
import ../geometry { Point, Shape }
import ../random_plans { Sketch, huddle, supper }
import ../ruler
import ../set/kinds { Kind }
import ../set/piece { Piece }
import ./layout { Layout }

// How many centimeters a piece's center is inside a zone's edge, which is negative if it's off it.
fn depth_on(zone: Piece, piece: Piece) -> F64 {
  angle = (F64(zone.turn) / 10.0).to_radians()
  (right, forward) = (F64(piece.x - zone.x), F64(zone.y - piece.y))
  along = right * angle.cos() + forward * angle.sin()
  out = forward * angle.cos() - right * angle.sin()
  min(F64(zone.width) / 2.0 - along.abs(), F64(zone.depth) / 2.0 - out.abs())
}

// A center that's within 2 mm of the edge may go either way, since the paper's units are rounded.
fn check_zones(layout: Layout) {
  for zone in layout.figures.filter(it => it.piece.kind is :rug | :platform) {
    for figure in layout.figures.filter(it => it.piece.is_movable()) {
      inside = depth_on(zone.piece, figure.piece)
      is_drawn_on = ruler.distance(zone.outline(), ruler.speck(figure.pose.center)) == 0.0
      if inside > 0.2 { expect is_drawn_on }

      // An enlarged zone may reach under a piece that can't be moved, and that pair is listed.
      if inside < -0.2 { expect not is_drawn_on or zone.gap(figure) <= 0 }
    }
  }
}

test "furniture is drawn on a rug or a platform just if it stands on it" (sketch: Sketch) {
  check_zones(Layout.of(sketch.plan()))
}

test "furniture that's huddled round an edge is drawn on its own side of it" {
  set_time_limit(120s)
  for seed in 0..300 { check_zones(Layout.of(huddle([:rug, :platform], seed))) }
}

// Whether a shape that's clear of another would run into it, if it were slid a long way. A
// point that's right on an edge can measure as a hair from it, and isn't clear.
fn slides_into(shape: Shape, way: Point, other: Shape) -> Bool {
  ruler.distance(shape, other) > 0.001
    and (has_corner_that_hits(shape, way, other)
      or has_corner_that_hits(other, Point(-way.x, -way.y), shape))
}

fn has_corner_that_hits(shape: Shape, way: Point, other: Shape) -> Bool {
  shape.corners.any(corner => {
    ruler.distance(Shape { corners: [corner, corner.plus(way)], radius: shape.radius }, other)
      == 0.0
  })
}

// One piece is in front of another if it would run into it by going straight back, and likewise
// for the other three ways. Of two that overlap, the smaller goes by its center.
fn check_sides(layout: Layout) {
  far = 500_000
  for a in layout.figures {
    for b in layout.figures.filter(it => it.shift() != a.shift()) {
      (true_a, true_b) = (layout.scale.true_outline(a.piece), layout.scale.true_outline(b.piece))
      goes_by_center =
        true_a.gap(true_b) < 0 and a.piece.width * a.piece.depth < b.piece.width * b.piece.depth
      truly = if goes_by_center { ruler.speck(a.home) } else { true_a }
      for way in [Point(far, 0), Point(-far, 0), Point(0, far), Point(0, -far)] {
        if slides_into(truly, way, true_b) {
          expect not slides_into(a.outline(), Point(-way.x, -way.y), b.outline())
        }
      }
    }
  }
}

test "no piece is drawn on the other side of another" (sketch: Sketch) {
  set_time_limit(120s)
  check_sides(Layout.of(sketch.plan()))
}

test "furniture that's huddled round a slanted piece is drawn on its own side of it" {
  set_time_limit(120s)
  for seed in 0..1000 { check_sides(Layout.of(huddle(Kind.all, seed))) }
}

test "a lamp whose center is right on a chair's left edge is neither behind it nor in front" {
  check_sides(Layout.of(huddle(Kind.all, 9754)))
}

test "a thing on a table is drawn on its own side of each other piece, and of a zone's edge" {
  set_time_limit(120s)
  for seed in 0..200 {
    layout = Layout.of(supper(seed))
    check_sides(layout)
    check_zones(layout)
  }
}
