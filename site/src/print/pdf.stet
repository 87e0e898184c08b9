// The sheets as a PDF. Unlike a web page, a PDF has an exact size, and can ask not to be shrunk to
// fit when it's printed. It needs no fonts, so it's all plain text.
import ../braille
import ../geometry { Point }
import ./marks { Mark, Sheet }

const points_per_micrometer = 72.0 / 25_400.0

pub fn write(sheets: [Sheet]) -> Text {
  // Objects are numbered from 1. After these two, each sheet has a page and then its contents.
  pages = List.filled_by(sheets.size, i => "{3 + 2 * i} 0 R").join(" ")
  var objects: List<Text> = [
    "<< /Type /Catalog /Pages 2 0 R /ViewerPreferences << /PrintScaling /None /Duplex /Simplex >> >>",
    "<< /Type /Pages /Count {sheets.size} /Kids [{pages}] >>",
  ]
  for sheet in sheets {
    size = "{in_points(sheet.width)} {in_points(sheet.height)}"
    objects.push(
      "<< /Type /Page /Parent 2 0 R /MediaBox [0 0 {size}] /Resources << >> /Contents {objects.size + 2} 0 R >>"
    )
    drawn = contents(sheet)
    objects.push("<< /Length {drawn.size} >>\nstream\n{drawn}\nendstream")
  }

  assemble(objects)
}

// A PDF ends with a table of where each object starts.
fn assemble(objects: [Text]) -> Text {
  var file = "%PDF-1.7\n", starts = "0000000000 65535 f \n"
  for i, object in objects {
    starts.add("{file.size.zero_pad(10)} 00000 n \n")
    file.add("{i + 1} 0 obj\n{object}\nendobj\n")
  }

  count = objects.size + 1
  "{file}xref\n0 {count}\n{starts}trailer\n<< /Size {count} /Root 1 0 R >>\nstartxref\n{file.size}\n%%EOF\n"
}

fn in_points(length: Int) -> Text { (F64(length) * points_per_micrometer).to_fixed(3) }

// The first line changes to the sheet's own units and corner, and rounds the ends and joins of
// lines.
fn contents(sheet: Sheet) -> Text {
  unit = points_per_micrometer.to_fixed(10)
  "{unit} 0 0 -{unit} 0 {in_points(sheet.height)} cm 1 J 1 j\n{sheet.marks.map(commands).join("\n")}"
}

fn commands(mark: Mark) -> Text {
  match mark {
    :stroke(points, thickness) => "{thickness} w {path(points)} S"
    :fill(corners, :black) => "{path(corners)} f"
    :fill(corners, :white) => "1 g {path(corners)} f 0 g"
    :braille(cells, corner) => braille.dots(cells, corner).map(dot).join("\n")
  }
}

fn path(points: [Point]) -> Text {
  "{points[0].x} {points[0].y} m" + points[1..].map(point => " {point.x} {point.y} l").join("")
}

// A PDF has no circles, so a dot is four curves, with their handles at 0.552 of the radius.
fn dot(center: Point) -> Text {
  (x, y, r) = (center.x, center.y, braille.dot_diameter / 2)
  k = r * 552 / 1000
  [
    "{x + r} {y} m",
    "{x + r} {y + k} {x + k} {y + r} {x} {y + r} c",
    "{x - k} {y + r} {x - r} {y + k} {x - r} {y} c",
    "{x - r} {y - k} {x - k} {y - r} {x} {y - r} c",
    "{x + k} {y - r} {x + r} {y - k} {x + r} {y} c f",
  ].join(" ")
}
