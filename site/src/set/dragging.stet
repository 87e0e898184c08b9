// What a drag does to a piece. Points here are in `stage_mm`, so they're negative toward the back.
import ../geometry { Point, nearest }
import ./piece { Piece, Turn, longest }
import ./plan { Plan }
import ./scale { stage_mm }

const grid = 50

// A wall's end jumps to another's from this far, and a door jumps into a wall from twice as far.
const pull = 200

// The part of a piece that's held. A side is -1 for the left or the back, and otherwise 1. The knob
// that turns a piece is `reach` behind its center.
pub type Grip = body | end(side: Int) | corner(x_side: Int, y_side: Int) | knob(reach: Int)

pub fn grip_point(piece: Piece, grip: Grip) -> Point {
  pose = stage_mm.pose(piece)
  (half_width, half_depth) = (piece.width * stage_mm.per_cm / 2, piece.depth * stage_mm.per_cm / 2)
  match grip {
    :body => pose.center
    :end(side) => pose.at(side * half_width, 0)
    :corner(x_side, y_side) => pose.at(x_side * half_width, y_side * half_depth)
    :knob(reach) => pose.at(0, -reach)
  }
}

pub fn dragged(piece: Piece, grip: Grip, offset: Point, plan: Plan) -> Piece {
  start = grip_point(piece, grip)
  match grip {
    :body => moved(piece, start.plus(on_grid(offset)), plan)
    :end(side) => stretched(piece, side, start.plus(offset), plan)
    :corner(x_side, y_side) => resized(piece, x_side, y_side, offset, plan)
    :knob(_) => {
      degrees = degrees_of(start.plus(offset).minus(grip_point(piece, :body))) + 90.0
      Piece { ..piece, turn: turn_of((degrees / 5.0).round() * 5.0) }
    }
  }
}

// The piece with its center at a point, or as near as it can be without leaving the stage. One that
// has been left outside a smaller stage isn't made to jump back.
pub fn centered(piece: Piece, center: Point, plan: Plan) -> Piece {
  Piece {
    ..piece,
    x: stage_mm.to_cm(center.x).clamp(0, max(plan.stage_width, piece.x)),
    y: stage_mm.to_cm(-center.y).clamp(0, max(plan.stage_depth, piece.y)),
  }
}

// A door or a window that's moved near a wall lines up with it.
pub fn moved(piece: Piece, center: Point, plan: Plan) -> Piece {
  spots = plan.pieces.all
    .filter(it => it.kind == :wall)
    .map(wall => (nearest_on(wall, center), wall.turn))
  if piece.kind.role == :opening
      and spots.min_by(it => it.0.minus(center).length()) is some((spot, turn))
      and spot.minus(center).length() <= 2 * pull {
    return Piece { ..centered(piece, spot, plan), turn }
  }

  centered(piece, center, plan)
}

fn nearest_on(wall: Piece, point: Point) -> Point {
  (pose, half) = (stage_mm.pose(wall), wall.width * stage_mm.per_cm / 2)
  pose.at(nearest(pose.across.reach(point.minus(pose.center))).clamp(-half, half), 0)
}

fn stretched(piece: Piece, side: Int, pointer: Point, plan: Plan) -> Piece {
  (held, other) = (landing(piece, pointer, plan), grip_point(piece, :end(-side)))
  along = if side > 0 { held.minus(other) } else { other.minus(held) }
  if along.length() < grid { return piece }
  Piece {
    ..centered(piece, other.toward(held, 1, 2), plan),
    width: stage_mm.to_cm(along.length()).clamp(1, longest),
    turn: turn_of(degrees_of(along)),
  }
}

// A line's end lands on the end of another if there's one nearby, and otherwise on the grid.
fn landing(piece: Piece, pointer: Point, plan: Plan) -> Point {
  others = plan.pieces.all.filter(it => it.kind.role == :line and it.id != piece.id)
  ends = others.flat_map(it => [grip_point(it, :end(-1)), grip_point(it, :end(1))])
  if ends.min_by(it => it.minus(pointer).length()) is some(end)
      and end.minus(pointer).length() <= pull {
    return end
  }

  (width, depth) = (plan.stage_width * stage_mm.per_cm, plan.stage_depth * stage_mm.per_cm)
  on_grid(Point(pointer.x.clamp(0, width), pointer.y.clamp(-depth, 0)))
}

// The opposite corner stays where it is. With a `y_side` of 0, only the width changes.
fn resized(piece: Piece, x_side: Int, y_side: Int, offset: Point, plan: Plan) -> Piece {
  pose = stage_mm.pose(piece)
  (along, out) = (pose.across.reach(offset), pose.frontward().reach(offset))
  growth = on_grid(Point(nearest(along), nearest(out)))
  grown = Piece {
    ..piece,
    width: (piece.width + x_side * stage_mm.to_cm(growth.x)).clamp(min(piece.width, 5), longest),
    depth: (piece.depth + y_side * stage_mm.to_cm(growth.y)).clamp(min(piece.depth, 5), longest),
  }

  opposite = Grip.corner(-x_side, -y_side)
  centered(
    grown,
    pose.center.plus(grip_point(piece, opposite).minus(grip_point(grown, opposite))),
    plan,
  )
}

pub fn on_grid(point: Point) -> Point {
  Point((point.x + grid / 2).floor_div(grid) * grid, (point.y + grid / 2).floor_div(grid) * grid)
}

fn degrees_of(step: Point) -> F64 { F64(step.y).atan2(F64(step.x)).to_degrees() }
fn turn_of(degrees: F64) -> Turn { nearest(degrees * 10.0).floor_mod(3600) }
