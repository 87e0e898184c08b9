// The key, which says in braille what each label stands for.
import ../braille
import ../geometry { Point, Rect, mm }
import ../layout/layout { Layout }
import ../set/piece { Piece }
import ../set/pieces { Pieces }
import ./marks { Mark, Sheet, corner_mark, has_ruler_marks, ruler_marks, words }
import ./symbols

// Each row has the label, then the symbol and then the name, at these distances from its left.
const symbol_indent = 21 * mm
const name_indent = symbol_indent + symbols.sample_width + 6 * mm

const between_rows = 5 * mm
const between_columns = 14 * mm
const narrowest_column = 180 * mm

// A symbol is taller than a line of braille, by this much above it and below.
const overhang = (symbols.sample_depth - braille.height) / 2

// Sheets count from 0. `lines` is the name, broken to fit the column, and may run on past the sheet
// that has the label.
pub data Row { piece: Piece, lines: List<Line>, sheet: Int, corner: Point }
pub data Line { text: Text, sheet: Int, corner: Point }

// The pieces that are drawn, in the order of their labels, which is how a reader looks one up.
pub fn in_order(pieces: Pieces, left_off: [Piece]) -> List<Piece> {
  claim is_permutation(result, pieces.all.filter(piece => not left_off.has(piece)))
  claim every piece in pieces.all {
    result.count(entry => entry.label == piece.label) == if left_off.has(piece) { 0 } else { 1 }
  }

  pieces.all.filter(piece => not left_off.has(piece)).sorted_by(piece => piece.label[..])
}

// The rows run down each column, and on to as many sheets as they need.
pub fn rows(layout: Layout) -> List<Row> {
  claim result.map(row => row.piece) == in_order(layout.plan.pieces, layout.left_off)
  claim every row in result {
    row.sheet >= 0 and every line in row.lines { line.sheet >= 0 }
  }

  body = body_of(layout)
  columns = max(body.width() / narrowest_column, 1)
  pitch = (body.width() + between_columns) / columns
  var found = List<Row>(), column = 0, y = body.top
  for piece in in_order(layout.plan.pieces, layout.left_off) {
    texts = braille.wrap(
      wording(layout, piece),
      braille.cells_that_fit(pitch - between_columns - name_indent),
    )

    // A row is kept in one column, unless it's too long for a whole one.
    height = texts.size * braille.line_pitch
    needed = if height <= body.height() { height } else { braille.line_pitch }
    if y + needed > body.bottom { (column, y) = (column + 1, body.top) }
    corner = Point(body.left + column % columns * pitch, y + overhang)
    var row = Row { piece, lines: [], sheet: column / columns, corner }
    for text in texts {
      if y + braille.line_pitch > body.bottom { (column, y) = (column + 1, body.top) }
      start = Point(body.left + column % columns * pitch + name_indent, y + overhang)
      row.lines.push(Line { text, sheet: column / columns, corner: start })
      y += braille.line_pitch
    }

    found.push(row)
    y += between_rows
  }

  found
}

pub fn sheets(layout: Layout) -> List<Sheet> {
  // However long the key is, no row and no line of one is left without a sheet.
  claim if rows(layout) returns listed {
    every row in listed {
      0 <= row.sheet < result.size
        and result[row.sheet].marks.has(words(row.piece.label, row.corner))
        and (every line in row.lines {
          0 <= line.sheet < result.size
            and result[line.sheet].marks.has(words(line.text, line.corner))
        })
    }
  }

  claim every sheet in result { has_ruler_marks(sheet) }

  all_rows = rows(layout)
  count = (all_rows.map(last_sheet).max() else 0) + 1
  List.filled_by(count, number => one_sheet(layout, all_rows, number, count))
}

fn last_sheet(row: Row) -> Int {
  claim row.sheet <= result and every line in row.lines { line.sheet <= result }

  max(row.sheet, row.lines.map(line => line.sheet).max() else 0)
}

fn one_sheet(layout: Layout, all_rows: [Row], number: Int, count: Int) -> Sheet {
  claim every row in all_rows { has_its_part(result.marks, row, number) }
  claim has_ruler_marks(result)

  frame = layout.frame
  name = if count == 1 { "Key" } else { "Key {number + 1} of {count}" }
  heading = paragraph([name] + title_lines(layout), Point(frame.content.left, frame.content.top))
  var marks = ruler_marks(frame.sheet) + [corner_mark(frame.content)] + heading
  for row in all_rows { marks.append(draw(row, number)) }

  Sheet { name, width: frame.sheet.width(), height: frame.sheet.height(), marks }
}

spec fn has_its_part(marks: [Mark], row: Row, sheet: Int) -> Bool {
  (if row.sheet == sheet { marks.has(words(row.piece.label, row.corner)) })
    and (every line in row.lines {
      if line.sheet == sheet { marks.has(words(line.text, line.corner)) }
    })
}

// A reader shouldn't be left hunting for a label that isn't on the drawing, or be left unaware of a
// thing that isn't.
pub fn wording(layout: Layout, piece: Piece) -> Text {
  at = layout.figures.find_where(figure => figure.piece.id == piece.id) else panic("no such piece")
  var text = Text(piece.name)
  if layout.plan.pieces.base_of(piece) is some(base) { text.add(" (on {base.name})") }
  if layout.tags[at] is none { text.add(" (no label)") }
  things = layout.left_off.filter(thing => thing.base == piece.id).map(thing => thing.name[..])
  if not things.is_empty() { text.add(", with {in_a_series(things)} on it") }
  text
}

fn in_a_series(names: [Str]) -> Text {
  last = names.size - 1
  if last == 0 { names[0] } else { "{names[..last].join(", ")} and {names[last]}" }
}

fn title_lines(layout: Layout) -> List<Text> {
  braille.wrap(layout.plan.title, braille.cells_that_fit(layout.frame.content.width()))
}

// What's left of a sheet under its heading.
fn body_of(layout: Layout) -> Rect {
  content = layout.frame.content
  Rect {
    ..content,
    top: content.top + (1 + title_lines(layout).size) * braille.line_pitch + between_rows,
  }
}

// As much of a row as is on one sheet.
fn draw(row: Row, sheet: Int) -> List<Mark> {
  claim has_its_part(result, row, sheet)

  name = row.lines.filter(line => line.sheet == sheet).map(line => words(line.text, line.corner))
  if row.sheet != sheet { return name }
  symbol_center =
    row.corner.plus(Point(symbol_indent + symbols.sample_width / 2, braille.height / 2))
  [words(row.piece.label, row.corner)]
    + symbols.draw(symbols.sample(row.piece.kind, symbol_center))
    + name
}

fn paragraph(lines: [Text], corner: Point) -> List<Mark> {
  List.filled_by(lines.size, i => words(lines[i], corner.plus(Point(0, i * braille.line_pitch))))
}
