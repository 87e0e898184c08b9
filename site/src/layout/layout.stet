// From a measured set to the place of everything on the sheet, with a list of what didn't fit.
import ../braille
import ../geometry { Rect, mm }
import ../set/plan { Plan }
import ./arrangement { keeps_order }
import ./crowding { Crowding, is_crowded, tight_gap }
import ./figure { Figure }
import ./frame { Frame, Scale }
import ./hiding { hidden_by }
import ./sides { keeps_sides }
import ./spread { spread, stays_on_its_side }
import ./tags { Tag, are_all_apart, is_well_placed }

// The numbers are positions among the figures.
pub type Problem =
  | crowded(Crowding)
  | hidden(Size, by: List<Size>)
  | unlabeled(Size)
  | outside(Size)
  | long_title
  | unwritable(signs: Text)

// There's a figure and a tag for each of the plan's pieces, in the same order. The heading is as
// much of the title as fits above them.
pub data Layout {
  plan: Plan,
  heading: Text,
  frame: Frame,
  scale: Scale,
  figures: List<Figure>,
  tags: List<Tag?>,
  problems: List<Problem>,
}

pub fn Layout.of(plan: Plan) -> Layout {
  // The key is made from this plan, and the drawing from these figures and tags.
  claim result.plan == plan and result.tags.size == result.figures.size

  // Spreading never reverses which is left of or in front of another.
  claim keeps_order(result.figures, plan.pieces.all)
  claim keeps_sides(result.figures, result.scale)

  // Whatever it takes to make room, the drawing stays close to the truth.
  claim every figure in result.figures {
    figure.is_to_scale(result.scale) and figure.is_near_home()
  }

  claim every figure in result.figures { stays_on_its_side(figure, result.figures, result.scale) }

  // Anything that can't be given enough space is listed.
  claim every second in 0..result.figures.size {
    every first in 0..second {
      if tight_gap(result.figures[first], result.figures[second], plan.gap * mm) is some(gap) {
        result.problems.has(:crowded(Crowding { first, second, gap }))
      }
    }
  }

  // The list can't keep that rule by naming pairs that have room.
  claim every problem in result.problems {
    if problem is :crowded(pair) { is_crowded(pair, result.figures, plan.gap * mm) }
  }

  // A piece that's let off for touching is still listed if too little of it is left to feel.
  claim every i in 0..result.figures.size {
    if hidden_by(result.figures, i, plan.gap * mm) is some(by) {
      result.problems.has(:hidden(i, by))
    }
  }

  claim every i, figure in result.figures {
    fits_or_is_listed(result.problems, i, figure, result.tags[i], result.frame.field)
  }

  // A label that got a place has room there.
  claim every i, placed in result.tags {
    if placed is some(tag) {
      is_well_placed(tag, i, result.figures, result.frame.field, plan.gap * mm)
    }
  }

  claim are_all_apart(result.tags)

  (frame, gap) = (Frame.of(plan), plan.gap * mm)
  scale = Scale.fitting(plan, frame.field)
  figures = spread(plan.pieces.all, scale, frame.field, gap)
  placed = tags.place(figures, frame.field, gap)
  crowded = crowding.find(figures, gap).map(pair => Problem.crowded(pair))

  // The end of the top line is kept for the mark that shows which way up the sheet goes.
  title = braille.wrap(plan.title, braille.cells_that_fit(frame.content.width() - 12 * mm))
  problems = crowded
    + hidden(figures, gap)
    + misfits(figures, placed, frame.field)
    + wording_problems(plan, title.size)
  Layout { plan, heading: title[0], frame, scale, figures, tags: placed, problems }
}

fn hidden(figures: [Figure], gap: Int) -> List<Problem> {
  claim every i in 0..figures.size {
    if hidden_by(figures, i, gap) is some(by) { result.has(:hidden(i, by)) }
  }

  claim every problem in result { problem is not :crowded(_) }

  var problems = List<Problem>()
  for i in 0..figures.size {
    if hidden_by(figures, i, gap) is some(by) { problems.push(:hidden(i, by)) }
  }

  problems
}

fn wording_problems(plan: Plan, title_lines: Int) -> List<Problem> {
  claim every problem in result { problem is not :crowded(_) }

  var problems = List<Problem>()
  if title_lines > 1 { problems.push(:long_title) }
  signs = braille.unwritable(plan.title + plan.pieces.all.map(piece => piece.name).join(""))
  if not signs.is_empty() { problems.push(:unwritable(signs)) }
  problems
}

fn misfits(figures: [Figure], placed: [Tag?], field: Rect) -> List<Problem> {
  require placed.size == figures.size
  claim every i, figure in figures { fits_or_is_listed(result, i, figure, placed[i], field) }
  claim every problem in result { problem is not :crowded(_) }

  var problems = List<Problem>()
  for i, figure in figures {
    if not field.holds(figure.outline().bounds()) { problems.push(:outside(i)) }
    if placed[i] is none { problems.push(:unlabeled(i)) }
  }

  problems
}

spec fn fits_or_is_listed(
  problems: [Problem],
  i: Size,
  figure: Figure,
  tag: Tag?,
  field: Rect,
) -> Bool {
  (tag is not none or problems.has(:unlabeled(i)))
    and (field.holds(figure.outline().bounds()) or problems.has(:outside(i)))
}
