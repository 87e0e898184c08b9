// Reading a sheet back, as a finger would.
import ../braille { Cell }
import ../geometry { Point, Rect, Shape }
import ../ruler
import ./marks { Mark, Sheet }

// The shapes that a mark raises, until a white fill is drawn over them. A run of braille counts as
// one box.
pub fn inked(mark: Mark) -> List<Shape> {
  match mark {
    :stroke(points, thickness) =>
      List.filled_by(points.size - 1, i => Shape.line(points[i], points[i + 1], thickness))
    :fill(corners, :black) => [Shape { corners }]
    :fill(_, :white) => []
    :braille(cells, _) if cells.is_empty() => []
    :braille(cells, at) => [
      Rect {
        left: at.x,
        top: at.y,
        right: at.x + cells.size * 6000 - 2000,
        bottom: at.y + 6500,
      }.shape(),
    ]
  }
}

// The area that a mark flattens, along with all that was drawn there before it.
pub fn wiped(mark: Mark) -> Shape? {
  if mark is :fill(corners, :white) { Shape { corners } } else { none }
}

// The last mark that's drawn on a point decides whether it's raised.
pub fn is_raised(marks: [Mark], point: Point) -> Bool {
  speck = ruler.speck(point)
  for mark in reverse marks {
    if wiped(mark) is some(area) and ruler.distance(area, speck) == 0.0 { return false }
    if inked(mark).any(ink => ruler.distance(ink, speck) == 0.0) { return true }
  }

  false
}

test "a white fill flattens what's under it, and not what's drawn later" {
  line = Mark.stroke([Point(0, 0), Point(100, 0)], 10)
  white = Mark.fill(Rect { left: 40, top: -9, right: 60, bottom: 9 }.shape().corners, :white)
  points = [Point(20, 4), Point(20, 6), Point(50, 0)]
  expect points.map(point => is_raised([line, white], point)) == [true, false, false]
  expect points.map(point => is_raised([white, line], point)) == [true, false, true]
}

// Cells in Braille ASCII, where letters stand for themselves, and "#a" is the number 1.
pub fn spelled(cells: [Cell]) -> Text {
  signs = ` a1b'k2l@cif/msp"e3h9o6r^djg>ntq,*5<-u8v.%[$+x!&;:4\0z7(_?w]#y)=`
  cells.map(cell => "{Char(signs[Int(cell) - 0x2800])}").join("")
}

pub fn lines_of(sheet: Sheet) -> List<Text> {
  sheet.marks.filter_map(mark => if mark is :braille(cells, _) {
    some(spelled(cells))
  } else {
    none
  })
}

// Whether all the braille is whole and inside the margins, with nothing else raised within 3 mm of
// it.
pub fn is_readable(sheet: Sheet) -> Bool {
  page = Rect { left: 0, top: 0, right: sheet.width, bottom: sheet.height }.grown(-12_000)
  shapes = sheet.marks.map(inked)
  for i, mark in sheet.marks {
    if mark is not :braille(_, _) { continue }
    box = shapes[i].first() else continue
    area = box.bounds()
    if not page.holds(area) { return false }
    if ruler.least_distance([box], sheet.marks[i..].filter_map(wiped), 1) == 0.0 { return false }
    for j, others in shapes {
      if j != i and others.any(ink => area.is_within(3000, ink.bounds()) and box.gap(ink) < 2995) {
        return false
      }
    }
  }

  true
}
