import ../geometry { Point }
import ./marks { Sheet, words }
import ./pdf
import ./svg

fn a4_sheet() -> Sheet {
  triangle: List<Point> = [Point(0, 0), Point(1500, 0), Point(0, 2000)]
  Sheet {
    name: "Plan",
    width: 297_000,
    height: 210_000,
    marks: [
      :stroke([Point(1000, 2000), Point(3000, 4000)], 800),
      :fill(triangle, :white),
      :fill(triangle, :black),
      words("e", Point(10_000, 20_000)),
    ],
  }
}

test "an SVG is the size of its paper, in millimeters" {
  expect svg.write(a4_sheet()) == """
    <svg xmlns="http://www.w3.org/2000/svg" width="297mm" height="210mm" viewBox="0 0 297 210">
    <rect width="297" height="210" fill="white"/>
    <g stroke-linecap="round" stroke-linejoin="round">
    <polyline points='1,2 3,4' fill='none' stroke='black' stroke-width='0.8'/>
    <polygon points='0,0 1.5,0 0,2' fill='white'/>
    <polygon points='0,0 1.5,0 0,2' fill='black'/>
    <circle cx='10.75' cy='20.75' r='0.75'/>
    <circle cx='13.25' cy='23.25' r='0.75'/>
    </g>
    </svg>
    """
}

test "a PDF is the size of its paper, and draws in micrometers" {
  file = pdf.write([a4_sheet()])
  expect file.contains("/MediaBox [0 0 841.890 595.276]") and file.contains("/PrintScaling /None")
  expect file.split_text("stream\n").list()[1] == """
    0.0028346457 0 0 -0.0028346457 0 595.276 cm 1 J 1 j
    800 w 1000 2000 m 3000 4000 l S
    1 g 0 0 m 1500 0 l 0 2000 l f 0 g
    0 0 m 1500 0 l 0 2000 l f
    11500 20750 m 11500 21164 11164 21500 10750 21500 c 10336 21500 10000 21164 10000 20750 c 10000 20336 10336 20000 10750 20000 c 11164 20000 11500 20336 11500 20750 c f
    14000 23250 m 14000 23664 13664 24000 13250 24000 c 12836 24000 12500 23664 12500 23250 c 12500 22836 12836 22500 13250 22500 c 13664 22500 14000 22836 14000 23250 c f
    end
    """
}

test "a PDF's table leads to each of its objects" {
  file = pdf.write([a4_sheet(), a4_sheet()])
  lines = file.lines()
  table = file[lines[lines.size - 2].to_int() else panic("there's no table")..].lines()
  expect table[..2] == ["xref", "0 7"]
  for number in 1..=6 {
    start = table[2 + number][..10].to_int() else panic("there's no offset")
    expect file[start..].starts_with("{number} 0 obj")
  }

  expect file.contains("/Kids [3 0 R 5 0 R]")
    and file.contains("/Contents 4 0 R")
    and file.contains("/Contents 6 0 R")
}
