// Where a new piece is put down.
import ../geometry { Point }
import ./dragging { grip_point, moved, on_grid }
import ./piece { Piece }
import ./plan { Plan }
import ./scale { stage_mm }

// In millimeters on the stage.
const elbow_room = 400

// The piece at the free spot that's nearest the middle of the stage, or else right in the middle.
// A door or a window tries the walls first.
pub fn put_down(piece: Piece, plan: Plan) -> Piece {
  middle = spot(plan, 8, 8)
  var spots = List<Point>()
  for wall in plan.pieces.all.filter(it => it.kind == :wall and piece.kind.role == :opening) {
    (start, end) = (grip_point(wall, :end(-1)), grip_point(wall, :end(1)))
    spots.append([2, 1, 3].map(quarters => start.toward(end, quarters, 4)))
  }

  grid = List.filled_by(15 * 15, i => spot(plan, 1 + i % 15, 1 + i / 15))
  spots.append(grid.sorted_by(it => it.minus(middle).length()))
  free = spots.first_where(it => is_free(moved(piece, it, plan), plan))
  moved(piece, free else middle, plan)
}

// A point that's some sixteenths of the way across the stage, and back from its front.
fn spot(plan: Plan, across: Int, back: Int) -> Point {
  (width, depth) = (plan.stage_width * stage_mm.per_cm, plan.stage_depth * stage_mm.per_cm)
  on_grid(Point(width * across / 16, -depth * back / 16))
}

fn is_free(piece: Piece, plan: Plan) -> Bool {
  outline = stage_mm.true_outline(piece)
  plan.pieces.all.all(other => {
    (piece.kind.role, other.kind.role) is (:opening, :line) | (:furniture, :zone)
      or outline.gap(stage_mm.true_outline(other)) >= elbow_room
  })
}
