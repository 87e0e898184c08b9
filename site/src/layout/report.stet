// What the layout changed and what it couldn't do, in words for the describer.
import fields
import ../geometry { Point, mm }
import ../set/piece { Piece }
import ./crowding { Crowding }
import ./hiding { is_cover }
import ./holds
import ./layout { Layout, Problem }
import ./leaders { TightLeader }

// `moved` is in micrometers on the paper, and `moved_on_stage` in centimeters.
pub data Change {
  id: Int,
  label: Text,
  name: Text,
  moved: Int,
  moved_on_stage: Int,
  direction: Text,
  enlargement: F64,
}

pub Change is fields.Fields

// Every piece that isn't drawn at its true place and size.
pub fn changes(layout: Layout) -> List<Change> {
  // No move is too small to be shown.
  claim every figure in layout.figures {
    if figure.pose.center != figure.home {
      any change in result {
        change.id == figure.piece.id and change.moved == figure.shift().length()
      }
    }
  }

  var found = List<Change>()
  for figure in layout.figures {
    (shift, enlargement) = (figure.shift(), figure.enlargement(layout.scale))
    if figure.pose.center == figure.home and enlargement <= 1.0 { continue }
    found.push(Change {
      id: figure.piece.id,
      label: figure.piece.label,
      name: figure.piece.name,
      moved: shift.length(),
      moved_on_stage: layout.scale.to_cm(shift.length()),
      direction: direction(shift),
      enlargement,
    })
  }

  found
}

// A part of the move that's less than a third of the other isn't mentioned.
fn direction(shift: Point) -> Text {
  var ways = List<Str>()
  if shift.y.abs() * 3 > shift.x.abs() {
    ways.push(if shift.y > 0 { "forward" } else { "back" })
  }

  if shift.x.abs() * 3 > shift.y.abs() {
    ways.push(if shift.x > 0 { "right" } else { "left" })
  }

  ways.join(" and ")
}

pub fn millimeters(length: Int) -> Text { "{(F64(length) / F64(mm)).to_fixed(1)} mm" }

pub fn verdict(layout: Layout) -> Text {
  if not layout.problems.is_empty() {
    return "{layout.problems.size.with_noun("problem", "problems")} to check"
  }

  if not layout.left_off.is_empty() { return "Everything that's drawn has room" }
  if layout.figures.is_empty() { "The stage is empty" } else { "Everything has room" }
}

pub fn explain_left_off(thing: Piece, layout: Layout) -> Text {
  base = layout.plan.pieces.base_of(thing) else panic("only a thing on a base is left off")
  "{thing.name} is on {base.name}."
}

pub fn explain(problem: Problem, layout: Layout) -> Text {
  match problem {
    :crowded(pair) => explain_crowding(pair, layout) + explain_hold(pair, layout)
    :hidden(i, by) => explain_hiding(i, by, layout)
    :unlabeled(i) => "{layout.figures[i].piece.name} has no room for its label."
    :tight_leader(tight) => explain_leader(tight, layout)
    :outside(i) => "{layout.figures[i].piece.name} runs over the edge of the drawing."
    :long_title => "Only “{layout.heading}” fits above the drawing. The key has the whole title."
    :unwritable(signs) => "The braille leaves out these characters: {signs}"
  }
}

fn explain_crowding(pair: Crowding, layout: Layout) -> Text {
  (a, b) = (layout.figures[pair.first], layout.figures[pair.second])
  both = "{a.piece.name} and {b.piece.name}"
  if pair.gap <= 0 and a.home == b.home {
    return "{both} have the same center, so there's no way to part them."
  }

  if pair.gap <= 0 { return "{both} run into each other." }

  "{both} are only {short_gap(pair.gap)} apart."
}

fn explain_leader(tight: TightLeader, layout: Layout) -> Text {
  nearest = match tight.nearest {
    :piece(i) => "{layout.figures[i].piece.name}"
    :leader(i) => "the line to the label of {layout.figures[i].piece.name}"
  }

  name = layout.figures[tight.owner].piece.name
  "The line to the label of {name} passes only {short_gap(tight.gap)} from {nearest}."
}

// This rounds down, so that a gap that's just short never reads as enough.
fn short_gap(gap: Int) -> Text { millimeters(gap / 100 * 100) }

fn explain_hiding(hidden: Size, by: [Size], layout: Layout) -> Text {
  names = by.map(i => layout.figures[i].piece.name[..])
  covers = if names.size <= 2 {
    names.join(" and ")
  } else {
    "{names[0]} and {names.size - 1} other pieces"
  }

  is_covered = by.any(i => is_cover(layout.figures, i, hidden))
  how = if is_covered { "is hidden by" } else { "runs close alongside" }
  "{layout.figures[hidden].piece.name} {how} {covers}, so too little of it can be felt."
}

fn explain_hold(pair: Crowding, layout: Layout) -> Text {
  for (mover, other) in [(pair.second, pair.first), (pair.first, pair.second)] {
    name = layout.figures[mover].piece.name
    hold = holds.find(layout.figures[mover], layout.figures[other], layout) else continue
    return match hold {
      :level_with(fixed) => " {name} has to stay in line with the center of {fixed}."
      :short_of(fixed) => " {name} can't pass the center of {fixed}."
    }
  }

  ""
}

// The piece to change to mend a problem. Furniture is easier to move than a wall.
pub fn piece_to_edit(problem: Problem, layout: Layout) -> Piece? {
  pieces = involved(problem).map(i => layout.figures[i].piece)
  pieces.last_where(piece => piece.is_movable()) else try pieces.last()
}

// The positions of the figures that a problem is about.
pub fn involved(problem: Problem) -> List<Size> {
  match problem {
    :crowded(pair) => [pair.first, pair.second]
    :tight_leader(tight) => [tight.owner]
    :hidden(i, _) | :unlabeled(i) | :outside(i) => [i]
    :long_title | :unwritable(_) => []
  }
}

expect [Point(-9, 2), Point(5, 5), Point(0, -1), Point(0, 0)].map(direction)
  == ["left", "forward and right", "back", ""]
