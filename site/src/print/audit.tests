// The rules of SPEC.md, checked on the ink of a file. Only the scale, and what the describer is
// told, come from the layout.
import random
import ../braille
import ../geometry { Direction, Point, Pose, Rect, Shape }
import ../layout/joints { is_meant_to_touch }
import ../layout/layout { Layout }
import ../layout/report
import ../plans { at_one_to_forty, sized }
import ../random_plans { Doodle, Sketch, set_of, supper, with_things }
import ../ruler
import ../set/kinds { Kind }
import ../set/piece { Piece }
import ../set/plan { Paper, Plan }
import ../set/samples
import ./ink { Symbol, find_symbols }
import ./marks { Mark, Sheet }
import ./master
import ./pdf
import ./printout { read_pdf }
import ./reading { inked, is_raised, is_readable, spelled }
import ./symbols

// In micrometers. Each corner of a turned symbol is rounded to one.
const rounding = 2.0

// A gap is rounded too, and the ink on each side of it is rounded apart from its outline.
const rounding_of_a_gap = 5.0

pub fn audit(sheets: [Sheet], layout: Layout) {
  found = find_symbols(sheets[0], drawn_pieces(layout), layout.scale.per_cm)
  check_order(found)
  check_moves(found, layout)
  check_gaps(found, layout)
  check_nothing_is_lost(found, sheets[0], layout)
  check_scale_bar(sheets[0], layout)
  check_labels(sheets[0], layout)
  check_things(found, sheets[0], layout)
  check_key(sheets[1..], layout)
  expect sheets.all(is_readable)
  for sheet in sheets { check_ruler_marks(sheet) }
}

// Every piece that isn't listed as only in the key, in the order that the problems count them.
fn drawn_pieces(layout: Layout) -> List<Piece> {
  layout.plan.pieces.all
    .filter(it => not layout.left_off.has(it))
    .sorted_by(it => it.base is not none)
}

fn check_order(found: [Symbol]) {
  middles = found.map(symbol => symbol.middle())
  for i, a in found {
    for j, b in found {
      expect (middles[i].0 < middles[j].0 - rounding) == (a.piece.x < b.piece.x)
      expect (middles[i].1 > middles[j].1 + rounding) == (a.piece.y < b.piece.y)
    }
  }
}

// The table of changes says how far the ink is from the piece's true place.
fn check_moves(found: [Symbol], layout: Layout) {
  (changes, scale) = (report.changes(layout), layout.scale)
  for symbol in found {
    (piece, middle) = (symbol.piece, symbol.middle())
    right = middle.0 - F64(scale.origin.x + piece.x * scale.per_cm)
    forward = middle.1 - F64(scale.origin.y - piece.y * scale.per_cm)
    told = changes.first_where(change => change.id == piece.id)?.moved else 0
    expect (right.hypot(forward) - F64(told)).abs() <= rounding
  }
}

// Ink that's short of the gap is listed, and the list never claims more room than the ink has.
fn check_gaps(found: [Symbol], layout: Layout) {
  (black, wanted) = (found.map(symbol => symbol.black()), layout.plan.gap * 1000)
  var told = Map<(Int, Int), Int>()
  for problem in layout.problems {
    if problem is :crowded(pair) { told[(pair.first, pair.second)] = pair.gap }
  }

  for second, b in found {
    for first, a in found[..second] {
      least = told.get((first, second)) else wanted
      if least <= 0 or is_meant_to_touch(a.piece, b.piece) != false { continue }
      expect ruler.least_distance(black[first], black[second], least)
        >= F64(least) - rounding_of_a_gap
    }
  }
}

// Pieces that are meant to touch can still wipe each other out, or be drawn one on the other.
fn check_nothing_is_lost(found: [Symbol], drawing: Sheet, layout: Layout) {
  for i, symbol in found {
    is_listed = layout.problems.any(problem => match problem {
      :crowded(pair) => pair.gap <= 0 and (pair.first == i or pair.second == i)
      :hidden(hidden, _) => hidden == i
      else => false
    })

    expect is_listed or symbol.shows_on(drawing)
  }
}

// The top margin has just two small marks, which are 150 mm apart and clear of all else.
pub fn check_ruler_marks(sheet: Sheet) {
  ink = sheet.marks.flat_map(inked)
  [first, second] = ink.filter(shape => ruler.box_of(shape).top < 12_000)
    else panic("the top margin hasn't two marks")
  expect ruler.box_of(second).center().minus(ruler.box_of(first).center()) == Point(150_000, 0)

  page = Rect { left: 0, top: 0, right: sheet.width, bottom: sheet.height }
  for mark in [first, second] {
    box = ruler.box_of(mark)
    expect page.grown(-5000).holds(box) and 1000 <= min(box.width(), box.height())
    expect max(box.width(), box.height()) <= 4000
    expect is_raised(sheet.marks, box.center())
    expect ruler.least_distance([mark], ink.filter(it => it != mark), 3000) == 3000.0
  }
}

// The drawing ends with the scale bar, its length in two words, and "audience".
fn check_scale_bar(drawing: Sheet, layout: Layout) {
  [:stroke(bar, _), :braille(number, _), :braille(unit, _), :braille(audience, at)] =
    drawing.marks[drawing.marks.size - 4..] else panic("there's no scale bar")
  digits = spelled(number)[1..].bytes.map(letter => "{(Int(letter) - Int('a') + 1) % 10}").join("")
  cm = (digits.to_int() else panic("that's no number")) * if spelled(unit) == "m" { 100 } else { 1 }
  expect bar[3].x - bar[0].x == cm * layout.scale.per_cm
  expect spelled(audience) == "audience" and at.y == drawing.height - 18_500
}

// Between the title and the scale bar are the labels, once each, but for those that are listed.
fn check_labels(drawing: Sheet, layout: Layout) {
  printed = drawing.marks.filter_map(mark => match mark {
    :braille(cells, at) if 12_000 < at.y < drawing.height - 18_500 => some(spelled(cells))
    else => none
  })

  var expected = List<Text>()
  for i, piece in drawn_pieces(layout) {
    if not layout.problems.has(:unlabeled(i)) { expected.push(piece.label) }
  }

  expect printed.sorted() == expected.sorted() and Set.of(printed).size == printed.size
}

// A thing that's left off has no ink. One that's drawn is inside its table, and so is its label.
fn check_things(found: [Symbol], drawing: Sheet, layout: Layout) {
  // The others are two ruler marks, the triangle and the scale bar.
  lines = drawing.marks.filter(mark => mark is not :braille(_, _) | :stroke(_, 400))
  expect lines.size == 4 + found.sum(symbol => symbol.marks.size)

  for table in found {
    things = found.filter(it => it.piece.base == table.piece.id)
    if things.is_empty() { continue }
    [:stroke(edge, _)] = table.marks else panic("a thing is drawn on what's no table")
    top = Shape { corners: edge[1..] }
    for symbol in things {
      label = label_of(symbol, drawing) else panic("a thing has no label")
      expect (symbol.black() + [label]).all(ink => is_within(ink, top))
      check_label_on_table(label, symbol, found, layout.plan.gap)
    }

    if label_of(table, drawing) is some(label) and is_within(label, top) {
      check_label_on_table(label, table, found, layout.plan.gap)
    }
  }
}

fn is_within(shape: Shape, area: Shape) -> Bool {
  shape.corners.all(corner => ruler.distance(area, ruler.speck(corner)) == 0.0)
}

fn label_of(symbol: Symbol, drawing: Sheet) -> Shape? {
  label = try drawing.marks.first_where(
    it => it is :braille(cells, _) and spelled(cells) == symbol.piece.label
  )
  inked(label)[0]
}

// It has a label's usual room, and is nearer to its own piece's ink than to any other's.
fn check_label_on_table(label: Shape, owner: Symbol, found: [Symbol], gap: Int) {
  others = found.filter(it => it.piece != owner.piece).flat_map(it => it.black())
  room = ruler.least_distance([label], others, 500_000)
  expect room >= F64(max(gap, 5) * 1000) - rounding_of_a_gap
  expect ruler.least_distance([label], owner.black(), 500_000) < room
}

data Entry { label: Text, corner: Point, symbol: List<Mark> = [], name: List<Text> = [] }

// The key has one entry for each piece that's drawn, with its symbol beside its label, and then its
// name.
fn check_key(key: [Sheet], layout: Layout) {
  (entries, pieces) = (entries_in(key), drawn_pieces(layout))
  expect entries.map(entry => entry.label) == pieces.map(piece => Text(piece.label)).sorted()
  for i, piece in pieces {
    [entry] = entries.filter(it => it.label == piece.label) else panic("it isn't in the key once")
    beside = entry.corner.plus(Point(30_000, 3250))
    expect entry.symbol == symbols.draw(symbols.sample(piece.kind, beside))
    note = if layout.problems.has(:unlabeled(i)) { " (no label)" } else { "" }
    expect entry.name.join(" ")
      == spelled(braille.transcribe(piece.name + note + company(piece, layout)))
  }
}

// What a piece stands on, or what's on it and isn't drawn.
fn company(piece: Piece, layout: Layout) -> Text {
  pieces = layout.plan.pieces.all
  if pieces.first_where(it => piece.base == it.id) is some(base) { return " (on {base.name})" }
  things = pieces.filter(it => it.base == piece.id and layout.left_off.has(it))
  var text = ""
  for i, thing in things {
    text.add(if i == 0 { ", with " } else if i == things.size - 1 { " and " } else { ", " })
    text.add(thing.name)
  }

  if things.is_empty() { "" } else { "{text} on it" }
}

// A row may run on to the next sheet, so they're read as one, without their headings.
fn entries_in(key: [Sheet]) -> List<Entry> {
  first = entries_on(key[0]).first() else return []
  rest = key[1..].flat_map(sheet => {
    sheet.marks[3..].filter(mark => not (mark is :braille(_, at) and at.y < first.corner.y))
  })

  entries_on(Sheet { ..key[0], marks: key[0].marks + rest })
}

// A label is a word that a symbol follows. A sheet begins with its ruler marks and the triangle in
// its corner.
fn entries_on(sheet: Sheet) -> List<Entry> {
  var entries = List<Entry>()
  for i in 3..sheet.marks.size {
    if sheet.marks[i] is not :braille(_, _) {
      entries[entries.size - 1].symbol.push(sheet.marks[i])
    }

    :braille(cells, corner) = sheet.marks[i] else continue
    if i + 1 < sheet.marks.size and sheet.marks[i + 1] is not :braille(_, _) {
      entries.push(Entry { label: spelled(cells), corner })
    } else if not entries.is_empty() {
      entries[entries.size - 1].name.push(spelled(cells))
    }
  }

  entries
}

fn audit_pdf(layout: Layout) { audit(read_pdf(pdf.write(master.sheets(layout))), layout) }

test "the ink of any set keeps the rules" (sketch: Sketch) {
  set_time_limit(120s)
  audit_pdf(Layout.of(sketch.plan()))
}

test "the ink of a full set keeps the rules, on every paper" {
  set_time_limit(120s)
  for seed, paper in Paper.all { audit_pdf(Layout.of(set_of(80, seed, paper))) }
}

test "the ink keeps the rules with things on the bases of any set" (sketch: Sketch) {
  set_time_limit(120s)
  audit_pdf(Layout.of(with_things(sketch.plan(), 8, sketch.seed)))
}

test "the ink keeps the rules with things on tables that have chairs round them" {
  set_time_limit(120s)
  for seed in 0..100 { audit_pdf(Layout.of(supper(seed))) }
}

test "the ink of the samples keeps the rules" {
  for plan in [samples.morning_room(), samples.garret()] { audit_pdf(Layout.of(plan)) }
}

test "the ink keeps the rules where rounding takes a micrometer off each side of a gap" {
  wall = Doodle { kind: :wall, x: 0, y: 0, width: 0, depth: 0, turn: 4 }
  doodles: List<Doodle> = [wall, Doodle { ..wall, kind: :rug, turn: 2 }]
  audit_pdf(Layout.of(Sketch { doodles, seed: 10, paper: :a4, is_landscape: false, gap: 3 }.plan()))
}

// Whether anything but the symbol itself is raised within `reach` of it, square to its middle.
fn is_flanked(symbol: Symbol, sheet: Sheet, reach: Int) -> Bool {
  others = sheet.marks[..symbol.start]
    + symbol.marks.filter(mark => mark is :fill(_, :white))
    + sheet.marks[symbol.start + symbol.marks.size..]
  (x, y) = symbol.middle()
  pose = Pose {
    center: Point(geometry.nearest(x), geometry.nearest(y)),
    across: Direction.at(F64(symbol.piece.turn) / 10.0),
  }

  // This spans a fold of a curtain, and the space between two dashes. One step out lands just past
  // a white patch, where a line may have left a hair or a zigzag its tips.
  for along in -3000..=3000 by 500 {
    for out in 2..=reach by 100 {
      if [out, -out].any(it => is_raised(others, pose.at(along, it))) { return true }
    }
  }

  false
}

// A wall is left out beside a thinner line, since it's heavy enough to be told from that.
test "a piece that runs along a longer line is set into it, a fingertip from it, or listed" {
  set_time_limit(120s)
  var rng = random.new(1)
  for (long, short) in [Kind.wall, :curtain, :edge].flat_map(long => {
    [Kind.wall, :curtain, :edge, :door, :window].map(short => (long, short))
  }) {
    if short == :wall and long != :wall { continue }
    for offset in -30..=30 by 2 {
      turn = if rng.chance(0.5) { 0 } else { rng.below(3600) }
      step = Direction.at(F64(turn) / 10.0 + 90.0).times(F64(offset))
      pair = [
        sized(long, 700, 400, 600, turn: turn),
        sized(short, 700 + step.x, 400 - step.y, 200, turn: turn),
      ]
      paper = Paper.all[rng.below(Paper.all.size)]
      layout = Layout.of(Plan { ..at_one_to_forty(pair), paper, gap: rng.between(3, 10) })
      drawing = master.drawing(Layout { ..layout, tags: [none, none] })
      symbol = find_symbols(drawing, layout.plan.pieces.all, layout.scale.per_cm)[1]
      is_listed = layout.problems.any(it => it is :crowded(_) | :hidden(1, _))
      reach = layout.figures[1].depth / 2 + layout.plan.gap * 1000 - 5
      expect is_listed or not is_flanked(symbol, drawing, reach)

      // Nor is it listed for nothing, though a zigzag may have swung away where it's measured.
      expect not is_listed or is_flanked(symbol, drawing, reach + 4000)
    }
  }
}

test "a key of several sheets has the ruler marks on each, and they take no room from it" {
  chairs = List.filled_by(27, i => Piece(:chair, 100 + i % 9 * 150, 100 + i / 9 * 250))
  layout = Layout.of(Plan { ..at_one_to_forty(chairs), paper: :a4, is_landscape: false })
  printed = read_pdf(pdf.write(master.sheets(layout)))
  audit(printed, layout)
  expect printed[1..].map(sheet => entries_on(sheet).size) == [16, 11]
}
