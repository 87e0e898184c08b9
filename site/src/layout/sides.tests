// Each piece is drawn on the side of the others that it's on. What's true is worked out from the
// stage's own measurements, and what's drawn is measured with the ruler.
import ../ruler
import ../set/piece { Piece }
import ./helpers { Sketch, huddle }
import ./layout { Layout }

// How many centimeters a piece's center is inside a floor's edge, which is negative if it's off it.
fn depth_on(floor: Piece, piece: Piece) -> F64 {
  angle = (F64(floor.turn) / 10.0).to_radians()
  (right, forward) = (F64(piece.x - floor.x), F64(floor.y - piece.y))
  along = right * angle.cos() + forward * angle.sin()
  out = forward * angle.cos() - right * angle.sin()
  min(F64(floor.width) / 2.0 - along.abs(), F64(floor.depth) / 2.0 - out.abs())
}

// A center that's within 2 mm of the edge may go either way, since the paper's units are rounded.
fn check_floors(layout: Layout) {
  for floor in layout.figures.filter(it => it.piece.kind is :rug | :platform) {
    for figure in layout.figures.filter(it => it.piece.is_movable()) {
      inside = depth_on(floor.piece, figure.piece)
      is_drawn_on = ruler.distance(floor.outline(), ruler.speck(figure.pose.center)) == 0.0
      if inside > 0.2 { expect is_drawn_on }

      // An enlarged floor may reach under a piece that can't be moved, and that pair is listed.
      if inside < -0.2 { expect not is_drawn_on or floor.gap(figure) <= 0 }
    }
  }
}

test "furniture is drawn on a rug or a platform just if it stands on it" (sketch: Sketch) {
  check_floors(Layout.of(sketch.plan()))
}

test "furniture that's huddled round an edge is drawn on its own side of it" {
  set_time_limit(120s)
  for seed in 0..300 { check_floors(Layout.of(huddle([:rug, :platform], seed))) }
}
