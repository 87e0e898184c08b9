// From a measured set to the place of everything on the sheet, with a list of what didn't fit.
import ../braille
import ../geometry { Rect, mm }
import ../set/piece { Piece }
import ../set/plan { Plan }
import ../set/scale { Scale }
import ./arrangement { are_in_order }
import ./crowding { Crowding, is_crowded, tight_gap }
import ./drawing { Drawing, stands_clear }
import ./figure { Figure }
import ./frame { Frame }
import ./hiding { hidden_by }
import ./leaders { TightLeader, is_tight }
import ./sides { keeps_sides }
import ./spread { stays_on_its_side }
import ./tags { Tag, are_all_apart, is_well_placed }
import ./things
import ./tucks { keeps_tucks }

// The numbers are positions among the figures.
pub type Problem =
  | crowded(Crowding)
  | hidden(Size, by: List<Size>)
  | unlabeled(Size)
  | tight_leader(TightLeader)
  | outside(Size)
  | long_title
  | unwritable(signs: Text)

// There's a figure and a tag for each piece on the floor, in the order that they were added, and
// then for each thing that's drawn on a table. The other things on bases are `left_off`. The
// heading is as much of the title as fits above the drawing.
pub data Layout {
  plan: Plan,
  heading: Text,
  frame: Frame,
  scale: Scale,
  figures: List<Figure>,
  tags: List<Tag?>,
  left_off: List<Piece>,
  problems: List<Problem>,
}

pub fn Layout.of(plan: Plan) -> Layout {
  // The key is made from this plan, and the drawing from these figures and tags.
  claim result.plan == plan and result.tags.size == result.figures.size

  // Each piece is either drawn or left off, and only a thing on a base is ever left off.
  claim is_permutation(result.figures.map(it => it.piece) + result.left_off, plan.pieces.all)
  claim every piece in result.left_off { piece.base is not none }

  // A thing that's drawn is inside its table, has its label, and crowds nothing.
  claim every i, figure in result.figures {
    if figure.piece.base is not none {
      stands_clear(figure, result.figures[..i], result.frame.field, plan.gap * mm)
        and result.tags[i] is not none
    }
  }

  // The other pieces are drawn as they would be with no things on bases, and lose no label to them.
  claim if Drawing.of_floor(plan.on_the_floor()) returns floor {
    result.scale == floor.scale
      and floor.figures.size <= result.figures.size
      and (every i, figure in floor.figures {
        identical(result.figures[i], figure)
          and (floor.labeling.tags[i] is none or result.tags[i] is not none)
      })
  }

  // Spreading never reverses which is left of or in front of another.
  claim are_in_order(result.figures)
  claim keeps_sides(result.figures, result.scale)

  // Furniture that's tucked under a larger piece is drawn at its own side of it, or stays crowded.
  claim keeps_tucks(result.figures, plan.gap * mm)

  // Whatever it takes to make room, the drawing stays close to the truth.
  claim every figure in result.figures {
    figure.is_to_scale(result.scale) and figure.is_near_home()
  }

  claim every figure in result.figures { stays_on_its_side(figure, result.figures, result.scale) }

  // Anything that can't be given enough space is listed.
  claim every second in 0..result.figures.size {
    every first in 0..second {
      if tight_gap(result.figures[first], result.figures[second], plan.gap * mm) is some(gap) {
        result.problems.has(:crowded(Crowding { first, second, gap }))
      }
    }
  }

  // The list can't keep that rule by naming pairs that have room.
  claim every problem in result.problems {
    if problem is :crowded(pair) { is_crowded(pair, result.figures, plan.gap * mm) }
  }

  // A piece that's let off for touching is still listed if too little of it is left to feel.
  claim every i in 0..result.figures.size {
    if hidden_by(result.figures, i, plan.gap * mm) is some(by) {
      result.problems.has(:hidden(i, by))
    }
  }

  claim every i, figure in result.figures {
    fits_or_is_listed(result.problems, i, figure, result.tags[i], result.frame.field)
  }

  // A label that got a place has room there.
  claim every i, placed in result.tags {
    if placed is some(tag) {
      is_well_placed(tag, i, result.figures, result.frame.field, plan.gap * mm)
    }
  }

  claim are_all_apart(result.tags)

  // A leader that's nearer than the gap to another piece or leader is listed, and no other is.
  claim every i in 0..result.tags.size {
    lists_leader(result.problems, i) == is_tight(i, result.figures, result.tags, plan.gap * mm)
  }

  (frame, gap) = (Frame.of(plan), plan.gap * mm)
  (drawing, left_off) = draw(plan)
  (scale, figures, placed) = (drawing.scale, drawing.figures, drawing.labeling.tags)

  // The end of the top line is kept for the mark that shows which way up the sheet goes.
  title = braille.wrap(plan.title, braille.cells_that_fit(frame.content.width() - 12 * mm))
  of_pieces = crowded(figures, gap) + hidden(figures, gap)
  of_labels = misfits(figures, placed, frame.field) + tight_leaders(figures, placed, gap)
  problems = of_pieces + of_labels + wording_problems(plan, title.size)
  Layout { plan, heading: title[0], frame, scale, figures, tags: placed, left_off, problems }
}

// The drawing, and the things that are left off it. Those that were added earlier get room first.
fn draw(plan: Plan) -> (Drawing, List<Piece>) {
  claim result.0.field == Frame.of(plan).field and result.0.gap == plan.gap * mm
  claim if Drawing.of_floor(plan.on_the_floor()) returns floor { result.0.adds_to(floor) }
  claim is_permutation(result.0.figures.map(it => it.piece) + result.1, plan.pieces.all)
  claim every piece in result.1 { piece.base is not none }

  var drawing = Drawing.of_floor(plan.on_the_floor()), left_off = List<Piece>()
  spec floor = drawing
  on_bases = plan.pieces.all.filter(piece => piece.base is not none)
  for i, thing in on_bases {
    invariant drawing.adds_to(floor)
    invariant is_permutation(
      drawing.figures.map(it => it.piece) + left_off,
      floor.figures.map(it => it.piece) + on_bases[..i],
    )

    if not things.add(edit drawing, thing) { left_off.push(thing) }
  }

  prove floor.figures.map(it => it.piece) == plan.pieces.all.filter(piece => piece.base is none)
  proof permutation_partition(
    plan.pieces.all,
    piece => piece.base is none,
    piece => piece.base is not none,
  )
  (drawing, left_off)
}

fn crowded(figures: [Figure], wanted: Int) -> List<Problem> {
  claim every second in 0..figures.size {
    every first in 0..second {
      if tight_gap(figures[first], figures[second], wanted) is some(gap) {
        result.has(:crowded(Crowding { first, second, gap }))
      }
    }
  }

  claim every problem in result {
    problem is :crowded(pair) and is_crowded(pair, figures, wanted)
  }

  crowding.find(figures, wanted).map(pair => Problem.crowded(pair))
}

// `Layout.of` claims that a pair or a leader is listed only if it's short of room. So each other
// part of its list has to claim that it adds none of those.
spec fn lists_no_pair_or_leader(problems: [Problem]) -> Bool {
  every problem in problems { problem is not :crowded(_) | :tight_leader(_) }
}

fn hidden(figures: [Figure], gap: Int) -> List<Problem> {
  claim every i in 0..figures.size {
    if hidden_by(figures, i, gap) is some(by) { result.has(:hidden(i, by)) }
  }

  claim lists_no_pair_or_leader(result)

  var problems = List<Problem>()
  for i in 0..figures.size {
    if hidden_by(figures, i, gap) is some(by) { problems.push(:hidden(i, by)) }
  }

  problems
}

spec fn lists_leader(problems: [Problem], owner: Size) -> Bool {
  any problem in problems { problem is :tight_leader(tight) and tight.owner == owner }
}

fn tight_leaders(figures: [Figure], placed: [Tag?], gap: Int) -> List<Problem> {
  require placed.size == figures.size
  claim every i in 0..placed.size { lists_leader(result, i) == is_tight(i, figures, placed, gap) }
  claim every problem in result { problem is :tight_leader(_) }

  var problems = List<Problem>()
  for owner, tag in placed {
    invariant every i in 0..placed.size {
      lists_leader(problems, i) == (i < owner and is_tight(i, figures, placed, gap))
    }

    line = tag?.leader else continue
    tight = leaders.tightness(line, owner, figures, placed, gap) else continue
    problems.push(:tight_leader(tight))
  }

  problems
}

fn wording_problems(plan: Plan, title_lines: Int) -> List<Problem> {
  claim lists_no_pair_or_leader(result)

  var problems = List<Problem>()
  if title_lines > 1 { problems.push(:long_title) }
  signs = braille.unwritable(plan.title + plan.pieces.all.map(piece => piece.name).join(""))
  if not signs.is_empty() { problems.push(:unwritable(signs)) }
  problems
}

fn misfits(figures: [Figure], placed: [Tag?], field: Rect) -> List<Problem> {
  require placed.size == figures.size
  claim every i, figure in figures { fits_or_is_listed(result, i, figure, placed[i], field) }
  claim lists_no_pair_or_leader(result)

  var problems = List<Problem>()
  for i, figure in figures {
    if not field.holds(figure.outline().bounds()) { problems.push(:outside(i)) }
    if placed[i] is none { problems.push(:unlabeled(i)) }
  }

  problems
}

spec fn fits_or_is_listed(
  problems: [Problem],
  i: Size,
  figure: Figure,
  tag: Tag?,
  field: Rect,
) -> Bool {
  (tag is not none or problems.has(:unlabeled(i)))
    and (field.holds(figure.outline().bounds()) or problems.has(:outside(i)))
}
