// How a sheet is divided up, and the scale at which the stage fits on it.
import ../braille
import ../geometry { Direction, Point, Pose, Rect, Shape, mm }
import ../set/piece { Piece }
import ../set/plan { Plan }

const margin = 12 * mm

// Room round the stage, for labels outside its walls and for symbols that were enlarged.
const surround = 13 * mm

// Everything is printed inside `content`. That has a line of braille along its top and another
// along its bottom, and the drawing has the `field` between them.
pub data Frame { sheet: Rect, content: Rect, field: Rect }

pub fn Frame.of(plan: Plan) -> Frame {
  (short, long) = (plan.paper.short_side, plan.paper.long_side)
  (right, bottom) = if plan.is_landscape { (long, short) } else { (short, long) }
  sheet = Rect { left: 0, top: 0, right, bottom }
  content = sheet.grown(-margin)
  band = braille.height + plan.gap * mm
  Frame {
    sheet,
    content,
    field: Rect { ..content, top: content.top + band, bottom: content.bottom - band },
  }
}

// A centimeter of the stage is a whole number of units, so scaling never rounds. `origin` is where
// the stage's front left corner is drawn.
pub data Scale { per_cm: Int, origin: Point = Point(0, 0) } where per_cm >= 1

// The largest scale at which the whole set fits in the middle of the field.
pub fn Scale.fitting(plan: Plan, field: Rect) -> Scale {
  (room, whole) = (field.grown(-surround), extent(plan, Scale { per_cm: 1 }))
  per_cm = min(room.width() / whole.width(), room.height() / whole.height())
  middle = Point((whole.left + whole.right) * per_cm / 2, (whole.top + whole.bottom) * per_cm / 2)
  Scale { per_cm, origin: room.center().minus(middle) }
}

// The audience is at the bottom of the sheet, so the farther back a piece is, the less its y is.
pub fn Scale.pose(self, piece: Piece) -> Pose {
  Pose {
    center: Point(@origin.x + piece.x * @per_cm, @origin.y - piece.y * @per_cm),
    across: Direction.at(F64(piece.turn) / 10.0),
  }
}

// The floor that a piece really takes up.
pub fn Scale.true_outline(self, piece: Piece) -> Shape {
  (pose, width, depth) = (@pose(piece), piece.width * @per_cm, piece.depth * @per_cm)
  if piece.kind.is_round { Shape.round(pose, width, depth) } else { Shape.box(pose, width, depth) }
}

// What a length on the paper stands for, to the nearest centimeter.
pub fn Scale.on_stage(self, length: Int) -> Int { (length + @per_cm / 2) / @per_cm }

// The 40 of "about 1:40".
pub fn Scale.ratio(self) -> Int { @on_stage(10 * mm) }

// The stage and whatever hangs over its edges.
pub fn extent(plan: Plan, scale: Scale) -> Rect {
  (left, bottom) = (scale.origin.x, scale.origin.y)
  (width, depth) = (plan.stage_width * scale.per_cm, plan.stage_depth * scale.per_cm)
  var whole = Rect { left, top: bottom - depth, right: left + width, bottom }
  for piece in plan.pieces.all { whole = whole.joined(scale.true_outline(piece).bounds()) }
  whole
}
