// A sheet as an SVG file, for a drawing program or an embosser's software. Its units are
// millimeters.
import markup
import ../braille
import ../geometry { Point, mm }
import ./marks { Mark, Sheet }

pub fn in_mm(length: Int) -> F64 { F64(length) / F64(mm) }

pub fn points(path: [Point]) -> Text {
  path.map(point => "{in_mm(point.x)},{in_mm(point.y)}").join(" ")
}

pub fn write(sheet: Sheet) -> Text {
  (width, height) = (in_mm(sheet.width), in_mm(sheet.height))
  file: Html = """
    <svg xmlns="http://www.w3.org/2000/svg" width="{width}mm" height="{height}mm" viewBox="0 0 {width} {height}">
    <rect width="{width}" height="{height}" fill="white"/>
    <g stroke-linecap="round" stroke-linejoin="round">
    {sheet.marks.flat_map(elements)}</g>
    </svg>
    """
  file.text()
}

fn elements(mark: Mark) -> List<Html> {
  match mark {
    :stroke(path, thickness) => [
      "<polyline points='{points(path)}' fill='none' stroke='black' stroke-width='{in_mm(thickness)}'/>\n",
    ]
    :fill(corners, ink) => ["<polygon points='{points(corners)}' fill='{ink.name}'/>\n"]
    :braille(cells, corner) => braille.dots(cells, corner).map(dot)
  }
}

fn dot(center: Point) -> Html {
  "<circle cx='{in_mm(center.x)}' cy='{in_mm(center.y)}' r='{in_mm(braille.dot_diameter / 2)}'/>\n"
}
