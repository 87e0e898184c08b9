import test_tabs { BrowserTab, css }
import ../layout/layout { Layout }
import ../layout/report
import ../plans { bar_and_stools, sideboard, sized }
import ../print/audit { audit, check_ruler_marks }
import ../print/printout { read_pdf, read_svg }
import ../random_plans { set_of, supper }
import ../set/piece { Piece }
import ../set/plan { Plan }
import ./driver { download, open_plan, open_with }

with test_tabs

test "the master comes with its key, and with how to check it with a ruler" {
  tab = open_with([Piece(:table, 300, 300), Piece(:chair, 600, 300)])
  tab.click("Print the master")
  expect tab.texts(css("#key td")) == ["ch", "⠉⠓", "Chair", "tb", "⠞⠃", "Table"]
  expect tab.texts(css(".instructions b")) == ["A3", "actual size", "150 mm"]
  expect tab.texts(css(".instructions li"))[1]
    == "Each sheet has two small marks in its top margin. "
      + "Check with a ruler that their middles are 150 mm apart on each sheet, "
      + "and print again if they're out by more than 2 mm."
  expect tab.count(css("figure")) == 2

  tab.click("Download PDF")
  [file] = tab.downloads() else panic("expected one download")
  expect file.name == "Untitled set.pdf"
  expect file.text().contains("/Count 2")
    and file.text().contains("/MediaBox [0 0 1190.551 841.890]")
}

test "the downloaded braille is the same size on every paper" {
  tab = open_with([Piece(:table, 300, 300)])
  for (paper, width) in [("A4", "297"), ("A3", "420"), ("Tabloid, 11 × 17 in", "431.8")] {
    tab.click("Check the spacing")
    tab.type("Size", paper)
    tab.click("Print the master")
    file = download(tab, "Download Plan as SVG")
    expect file.contains("width=\"{width}mm\"")
    dots = file.lines().filter(line => line.starts_with("<circle"))
    expect dots.all(dot => dot.ends_with("r='0.75'/>"))

    // The title begins with a u, which is dots 1, 3 and 6, and then with dot 1 of an n.
    expect dots[..4].map(dot => dot[8..29]) == [
      "cx='12.75' cy='12.75'",
      "cx='12.75' cy='17.75'",
      "cx='15.25' cy='17.75'",
      "cx='18.75' cy='12.75'",
    ]
  }
}

test "the screen has a label's dots where the file does" {
  tab = open_with([Piece(:table, 300, 300)])
  tab.click("Print the master")
  file = download(tab, "Download Plan as SVG")

  // The table's center is at 100, 173.5. Its label is dots 2, 3, 4 and 5, and then dots 1 and 2.
  for (x, y) in [
    (95.75, 173.5), (95.75, 176.0), (98.25, 171.0), (98.25, 173.5), (101.75, 171.0),
    (101.75, 173.5),
  ] {
    expect tab.count(css("[aria-label=Plan] circle[cx='{x}'][cy='{y}'][r='0.75']")) == 1
    expect file.contains("cx='{x}' cy='{y}'")
  }

  expect tab.count(css("[aria-label=Plan] circle"))
    == file.lines().count(line => line.starts_with("<circle"))
}

// The page runs as JavaScript, and the other tests of the ink don't.
fn audit_downloads(plan: Plan) {
  (tab, layout) = (open_plan(plan), Layout.of(plan))
  tab.click("Print the master")
  printed = read_pdf(download(tab, "Download PDF"))
  audit(printed, layout)

  names = master.sheets(layout).map(sheet => sheet.name)
  expect names.map(name => read_svg(download(tab, "Download {name} as SVG"))) == printed
  expect tab.texts(css(".problems span")) == layout.problems.map(it => report.explain(it, layout))
  drawn = plan.pieces.all.filter(it => not layout.left_off.has(it))
  expect tab.texts(css("#key td:first-child")) == drawn.map(it => Text(it.label)).sorted()
  expect tab.texts(css(".left-off span"))
    == layout.left_off.map(it => report.explain_left_off(it, layout))
}

// Each set takes a few seconds in Chromium, so there are only four.
test "the downloads keep the rules, and the page lists every problem" {
  set_time_limit(120s)
  audit_downloads(
    each(set_of(5, 1, :letter), set_of(15, 2, :a4), set_of(30, 3, :braille), set_of(80, 4, :a3))
  )
}

test "the downloads keep the rules with things on bases, and the page lists those left off" {
  set_time_limit(120s)
  audit_downloads(supper(each(1, 2)))
}

test "every sheet has its marks 150 mm apart, in each file and on the screen, on every paper" {
  set_time_limit(120s)
  (size, is_landscape) = (each(plan.Paper.all), each(true, false))
  tab = open_plan(Plan { ..bar_and_stools(), paper: size, is_landscape })
  tab.click("Print the master")
  expect tab.texts(css(".instructions b")).last() == "150 mm"

  printed = read_pdf(download(tab, "Download PDF"))
  names = ["Plan", "Key"]
  expect names.map(name => read_svg(download(tab, "Download {name} as SVG"))) == printed
  for i, sheet in printed {
    check_ruler_marks(sheet)
    middle = F64(sheet.width) / 2000.0
    for x in [middle - 75.0, middle + 75.0].map(x => (x * 100.0).round() / 100.0) {
      expect tab.count(css("[aria-label={names[i]}] polyline[points='{x},6 {x},8']")) == 1
    }
  }
}

test "a curtain that a door wipes out is listed, and leads to its fields" {
  tab = open_with([sized(:curtain, 300, 400, 90), sized(:door, 300, 400, 90)])
  tab.click("Print the master")
  expect tab.texts(css(".problems span")) == [
    "Curtain is hidden by Door, so too little of it can be felt.",
    "Door has no room for its label.",
  ]
  expect tab.count(css("[aria-label=Plan] .flat")) == 2
  tab.click("Edit Curtain")
  expect tab.value("Name in the key") == "Curtain"
}

test "the screen shows a wall's thickness, and the gap that a door cuts in it" {
  tab = open_with([Piece(:wall, 300, 400), Piece(:door, 300, 400)])
  tab.click("Print the master")
  wall = css("[aria-label=Plan] polyline[points='62.5,148.5 137.5,148.5']")
  gap = css("[aria-label=Plan] polygon[points='88.75,145.5 111.25,145.5 111.25,151.5 88.75,151.5']")
  expect tab.attribute(wall, "stroke-width") == "2"
  expect tab.attribute(gap, "class") == "flat"
}

test "the key in print shows all of a long row" {
  tab = open_plan(sideboard())
  tab.resize(390, 800)
  tab.click("Print the master")
  expect tab.texts(css("#key td:last-child")) == ["Sideboard, with Telephone, Lamp and Clock on it"]
  expect not tab.overflows_horizontally(css("#key td:last-child"))
}
