// What a master is made of. The screen, the PDF and the SVG all draw these same marks.
import ../braille { Cell }
import ../geometry { Point, Rect, mm }

// Black is raised and white is flat. There's no gray, which would swell unevenly.
pub type Ink = black | white

// A stroke has round ends and corners. Braille has no size to give, since it has only one.
pub type Mark =
  | stroke(points: List<Point>, thickness: Int)
  | fill(corners: List<Point>, ink: Ink)
  | braille(cells: List<Cell>, corner: Point)

pub data Sheet { name: Text, width: Int, height: Int, marks: List<Mark> }

pub fn words(text: Str, corner: Point) -> Mark { :braille(braille.transcribe(text), corner) }

pub fn ring(corners: [Point], thickness: Int) -> Mark { :stroke(corners + [corners[0]], thickness) }

// Dashes that begin and end with the line. They're stretched a little to make that so.
pub fn dashes(from: Point, to: Point, dash: Int, space: Int, thickness: Int) -> List<Mark> {
  count = max((to.minus(from).length() + space) / (dash + space), 2)
  whole = count * (dash + space) - space
  List.filled_by(count, i => {
    start = i * (dash + space)
    Mark.stroke([from.toward(to, start, whole), from.toward(to, start + dash, whole)], thickness)
  })
}

// A solid triangle at the top right of every sheet tells a reader which way up to hold it.
pub fn corner_mark(content: Rect) -> Mark {
  (x, y, side) = (content.right, content.top, braille.height)
  :fill([Point(x - side, y), Point(x, y), Point(x, y + side)], :black)
}

pub const between_ruler_marks = 150 * mm

// Two ticks in the top margin of every sheet, which show a describer with a ruler whether the
// printer has shrunk it. They're halfway between 5 mm from the edge and 3 mm from the content.
pub fn ruler_marks(sheet: Rect) -> List<Mark> {
  left = (sheet.width() - between_ruler_marks) / 2
  [tick(left), tick(left + between_ruler_marks)]
}

fn tick(x: Int) -> Mark { :stroke([Point(x, 6 * mm), Point(x, 8 * mm)], mm) }

// It begins with two upright ticks that are level with each other, and exactly 150 mm apart.
pub spec fn has_ruler_marks(sheet: Sheet) -> Bool {
  [:stroke([a, b], _), :stroke([c, d], _), ..] = sheet.marks else return false
  a.x == b.x and c.x == d.x and c.x - a.x == 150_000 and a.y == c.y and b.y == d.y
}
