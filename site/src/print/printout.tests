// Reading a downloaded file back into sheets. It knows the formats and the size of braille, and
// nothing of the code that wrote them. It panics at anything else, such as a dot of another size.
import ../braille { Cell }
import ../geometry { Point, nearest }
import ../layout/layout { Layout }
import ../random_plans { Sketch }
import ./marks { Mark, Sheet }
import ./master
import ./pdf
import ./svg

type Blot = dot(Point) | other(Mark)

pub fn read_svg(file: Str) -> Sheet {
  lines = file.lines()
  [head, paper, group, ..] = lines else panic("the file is cut short")
  (width, height) = (between(head, `width="`, `mm"`), between(head, `height="`, `mm"`))
  expect head.ends_with("viewBox=\"0 0 {width} {height}\">")
  expect paper == "<rect width=\"{width}\" height=\"{height}\" fill=\"white\"/>"
  expect group == `<g stroke-linecap="round" stroke-linejoin="round">`
  expect lines[lines.size - 2..] == ["</g>", "</svg>"]
  blots = lines[3..lines.size - 2].map(svg_blot)
  Sheet { name: "", width: from_mm(width), height: from_mm(height), marks: with_words(blots) }
}

fn svg_blot(line: Str) -> Blot {
  match line.split('\'').list() {
    ["<circle cx=", x, " cy=", y, " r=", "0.75", "/>"] => :dot(Point(from_mm(x), from_mm(y)))
    ["<polygon points=", path, " fill=", "black", "/>"] => :other(:fill(svg_path(path), :black))
    ["<polygon points=", path, " fill=", "white", "/>"] => :other(:fill(svg_path(path), :white))
    [
      "<polyline points=",
      path,
      " fill=",
      "none",
      " stroke=",
      "black",
      " stroke-width=",
      width,
      "/>",
    ] => :other(:stroke(svg_path(path), from_mm(width)))
    else => panic("can't read {line}")
  }
}

fn svg_path(path: Str) -> List<Point> {
  path.words().list().map(pair => {
    (x, some(y)) = pair.cut(',') else panic("{pair} isn't a point")
    Point(from_mm(x), from_mm(y))
  })
}

pub fn read_pdf(file: Str) -> List<Sheet> {
  file.split_text("/MediaBox [0 0 ").list()[1..].map(page => {
    (width, some(height)) = page.cut(']').0.cut(' ') else panic("the page has no size")
    lines = between(page, "stream\n", "\nendstream").lines()

    // A micrometer is 0.0028346457 points, and a PDF's y runs up from the bottom.
    expect lines[0] == "0.0028346457 0 0 -0.0028346457 0 {height} cm 1 J 1 j"
    blots = lines[1..].filter(line => not line.is_empty()).map(pdf_blot)
    Sheet {
      name: "",
      width: from_points(width),
      height: from_points(height),
      marks: with_words(blots),
    }
  })
}

fn pdf_blot(line: Str) -> Blot {
  if line.ends_with(" c f") { return :dot(center_of_dot(pdf_path(line))) }
  if line.strip_prefix("1 g ")?.strip_suffix(" f 0 g") is some(path) {
    return :other(:fill(pdf_path(path), :white))
  }

  if line.strip_suffix(" l f") is some(path) { return :other(:fill(pdf_path(path), :black)) }
  (width, some(path)) =
    (line.strip_suffix(" S") else "").cut_text(" w ") else panic("can't read {line}")
  :other(:stroke(pdf_path(path), width.to_int() else panic("{width} isn't a width")))
}

fn pdf_path(path: Str) -> List<Point> {
  numbers = path.words().list().filter_map(word => word.to_int())
  List.filled_by(numbers.size / 2, i => Point(numbers[2 * i], numbers[2 * i + 1]))
}

// A dot is four curves. They meet on a circle that's 1.5 mm wide, and their handles are just
// outside.
fn center_of_dot(points: [Point]) -> Point {
  center = Point((points[0].x + points[6].x) / 2, (points[3].y + points[9].y) / 2)
  expect points.map(point => point.minus(center).length())
    == [750, 857, 857, 750, 857, 857, 750, 857, 857, 750, 857, 857, 750]
  center
}

fn between(text: Str, before: Str, after: Str) -> Str {
  (text.cut_text(before).1 else panic("there's no {before}")).cut_text(after).0
}

fn from_mm(number: Str) -> Int { nearest(float(number) * 1000.0) }
fn from_points(number: Str) -> Int { nearest(float(number) * 25_400.0 / 72.0) }
fn float(number: Str) -> F64 { number.to_float() else panic("{number} isn't a number") }

// Gathers dots into words, for as long as they keep to the standard spacing.
fn with_words(blots: [Blot]) -> List<Mark> {
  var marks = List<Mark>(), dots = List<Point>()
  for blot in blots {
    if blot is :dot(dot) and word_of(dots + [dot]) is not none {
      dots.push(dot)
      continue
    }

    if word_of(replace(edit dots, [])) is some(word) { marks.push(word) }
    match blot {
      :dot(dot) => dots.push(dot)
      :other(mark) => marks.push(mark)
    }
  }

  if word_of(dots) is some(word) { marks.push(word) }
  marks
}

// The first dot could be any of a cell's six.
fn word_of(dots: [Point]) -> Mark? {
  first = try dots.first()
  for place in 0..6 {
    corner = Point(first.x - 750 - place / 3 * 2500, first.y - 750 - place % 3 * 2500)
    if cells_at(corner, dots) is some(cells) { return :braille(cells, corner) }
  }

  none
}

fn cells_at(corner: Point, dots: [Point]) -> List<Cell>? {
  var patterns = List<Int>()
  for dot in dots {
    (x, y) = (dot.x - corner.x - 750, dot.y - corner.y - 750)
    (column, row) = (try [0, 2500].find(x % 6000), try [0, 2500, 5000].find(y))
    if x < 0 or x / 6000 > patterns.size { return none }
    if x / 6000 == patterns.size { patterns.push(0) }
    patterns[x / 6000] += 1 << (3 * column + row)
  }

  patterns.map(pattern => Char.of(0x2800 + pattern) else panic("that's no cell"))
}

// A file has no trace of a blank cell or of a sheet's name.
fn as_printed(sheet: Sheet) -> Sheet {
  var marks = List<Mark>()
  for mark in sheet.marks {
    :braille(cells, corner) = mark else {
      marks.push(mark)
      continue
    }

    var start = 0
    for end in 0..=cells.size {
      if end < cells.size and cells[end] != braille.blank { continue }
      if start < end {
        marks.push(:braille(cells[start..end], Point(corner.x + 6000 * start, corner.y)))
      }

      start = end + 1
    }
  }

  Sheet { ..sheet, name: "", marks }
}

test "both kinds of file have every mark in its place, and braille at its size" (sketch: Sketch) {
  sheets = master.sheets(Layout.of(sketch.plan()))
  expect read_pdf(pdf.write(sheets)) == sheets.map(as_printed)
  for sheet in sheets { expect read_svg(svg.write(sheet)) == as_printed(sheet) }
}
