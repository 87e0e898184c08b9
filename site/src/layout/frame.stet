// How a sheet is divided up, and the scale at which the stage fits on it.
import ../braille
import ../geometry { Point, Rect, mm }
import ../set/plan { Plan }
import ../set/scale { Scale, stage_cm }

const margin = 12 * mm

// Room round the stage, for labels outside its walls and for symbols that were enlarged.
const surround = 13 * mm

// Everything is printed inside `content`. That has a line of braille along its top and another
// along its bottom, and the drawing has the `field` between them.
pub data Frame { sheet: Rect, content: Rect, field: Rect }

pub fn Frame.of(plan: Plan) -> Frame {
  (short, long) = (plan.paper.short_side, plan.paper.long_side)
  (right, bottom) = if plan.is_landscape { (long, short) } else { (short, long) }
  sheet = Rect { left: 0, top: 0, right, bottom }
  content = sheet.grown(-margin)
  band = braille.height + plan.gap * mm
  Frame {
    sheet,
    content,
    field: Rect { ..content, top: content.top + band, bottom: content.bottom - band },
  }
}

// The largest scale at which the whole set fits in the middle of the field.
pub fn fitting_scale(plan: Plan, field: Rect) -> Scale {
  (room, whole) = (field.grown(-surround), extent(plan, stage_cm))
  per_cm = min(room.width() / whole.width(), room.height() / whole.height())
  middle = Point((whole.left + whole.right) * per_cm / 2, (whole.top + whole.bottom) * per_cm / 2)
  Scale { per_cm, origin: room.center().minus(middle) }
}

// The stage and whatever hangs over its edges.
pub fn extent(plan: Plan, scale: Scale) -> Rect {
  (left, bottom) = (scale.origin.x, scale.origin.y)
  (width, depth) = (plan.stage_width * scale.per_cm, plan.stage_depth * scale.per_cm)
  var whole = Rect { left, top: bottom - depth, right: left + width, bottom }
  for piece in plan.pieces.all { whole = whole.joined(scale.true_outline(piece).bounds()) }
  whole
}
