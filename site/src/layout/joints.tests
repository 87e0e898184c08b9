// Which pieces may touch on the paper, worked out from README.md and from the stage alone.
import ../geometry { Point, Shape }
import ../ruler
import ../set/piece { Piece }

// This is none for a pair that's so little over 10 cm apart that rounding decides it.
pub fn is_meant_to_touch(a: Piece, b: Piece) -> Bool? {
  if not are_built_together(a, b) and not are_built_together(b, a) { return false }
  apart = ruler.least_distance(footprint(a), footprint(b), 200_000)
  if 100_010.0 < apart < 100_100.0 { none } else { apart <= 100_010.0 }
}

fn are_built_together(a: Piece, b: Piece) -> Bool {
  match a.kind {
    :wall | :curtain | :edge | :rug | :platform =>
      b.kind is :wall | :curtain | :edge | :rug | :platform | :door | :window | :fireplace | :steps
    :door => b.kind == :steps
    else => false
  }
}

// In micrometers on the stage. A rug or a platform is only its edge.
fn footprint(piece: Piece) -> List<Shape> {
  angle = (F64(piece.turn) / 10.0).to_radians()
  corners = [(-1, -1), (1, -1), (1, 1), (-1, 1)].map(((right, front)) => {
    (x, y) = (F64(right * piece.width * 5000), F64(front * piece.depth * 5000))
    Point(
      piece.x * 10_000 + geometry.nearest(x * angle.cos() - y * angle.sin()),
      piece.y * 10_000 - geometry.nearest(x * angle.sin() + y * angle.cos()),
    )
  })

  if piece.kind is not :rug | :platform { return [Shape { corners }] }
  List.filled_by(4, i => Shape { corners: [corners[i], corners[(i + 1) % 4]] })
}
