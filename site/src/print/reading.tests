// Reading a sheet back, as a finger would.
import ../braille { Cell }
import ../geometry { Rect, Shape }
import ./marks { Mark, Sheet }

// The shapes that a mark raises. A run of braille counts as one box.
pub fn inked(mark: Mark) -> List<Shape> {
  match mark {
    :stroke(points, thickness) =>
      List.filled_by(points.size - 1, i => Shape.line(points[i], points[i + 1], thickness))
    :fill(corners, :black) => [Shape { corners }]
    :fill(_, :white) => []
    :braille(cells, _) if cells.is_empty() => []
    :braille(cells, at) => [
      Rect {
        left: at.x,
        top: at.y,
        right: at.x + cells.size * 6000 - 2000,
        bottom: at.y + 6500,
      }.shape(),
    ]
  }
}

// Cells in Braille ASCII, where letters stand for themselves, and "#a" is the number 1.
pub fn spelled(cells: [Cell]) -> Text {
  signs = ` a1b'k2l@cif/msp"e3h9o6r^djg>ntq,*5<-u8v.%[$+x!&;:4\0z7(_?w]#y)=`
  cells.map(cell => "{Char(signs[Int(cell) - 0x2800])}").join("")
}

pub fn lines_of(sheet: Sheet) -> List<Text> {
  sheet.marks.filter_map(mark => if mark is :braille(cells, _) {
    some(spelled(cells))
  } else {
    none
  })
}

// Whether all the braille is inside the margins, with nothing else raised within 3 mm of it.
pub fn is_readable(sheet: Sheet) -> Bool {
  page = Rect { left: 0, top: 0, right: sheet.width, bottom: sheet.height }.grown(-12_000)
  shapes = sheet.marks.map(inked)
  for i, mark in sheet.marks {
    if mark is not :braille(_, _) { continue }
    box = shapes[i].first() else continue
    area = box.bounds()
    if not page.holds(area) { return false }
    for j, others in shapes {
      if j != i and others.any(ink => area.is_within(3000, ink.bounds()) and box.gap(ink) < 2995) {
        return false
      }
    }
  }

  true
}
