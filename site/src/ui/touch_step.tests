import test_tabs { BrowserTab, css, open_tab, role }
import ../plans { dining_table, prop, sideboard, sized, strongroom, ten_by_six }
import ../set/piece { Piece }
import ../set/plan { Plan }
import ./driver { moves, open_plan, open_with }

with test_tabs

fn check_spacing(pieces: [Piece]) -> BrowserTab {
  tab = open_with(pieces)
  tab.click("Check the spacing")
  tab
}

test "the scale follows the paper, and is still there after a reload" {
  tab = open_tab("/")
  tab.click("Open the touch plan")
  expect tab.attribute(role(:img, "The touch plan"), "viewBox") == "0 0 420 297"
  tab.type("Size", "A4")
  tab.type("Way round", "Portrait")
  tab.reload()
  tab.click("Check the spacing")
  expect tab.attribute(role(:img, "The touch plan"), "viewBox") == "0 0 210 297"

  // That leaves 160 mm for a stage of 9 m.
  expect tab.has_text(css("#scale"), "about 1:56.")

  // The marks for checking a printout are 150 mm apart at any scale.
  expect tab.count(css(".paper [points='30,6 30,8'], .paper [points='180,6 180,8']")) == 2
}

test "it shows how far each piece was moved, and how much it was enlarged" {
  tab = check_spacing([
    sized(:chair, 100, 100, 40, 40),
    sized(:chair, 140, 100, 40, 40),
    sized(:prop, 1200, 200, 12, 18),
    sized(:wall, 700, 600, 400),
    sized(:cabinet, 600, 580, 100, 40),
  ])
  expect tab.texts(css("#changes td")).chunks(6).map(row => row.join("|")) == [
    "Cabinet|cb|6.2 mm|25 cm|forward|no",
    "Chair|ch|2.6 mm|10 cm|left|no",
    "Chair 2|cr|2.6 mm|10 cm|right|no",
    "Prop|pr|0.0 mm|0 cm||× 3.00",
  ]
  expect tab.texts(css(".verdict")) == ["Everything has room"]
  expect tab.texts(css(".paper text")) == ["ch", "cr", "pr", "wl", "cb"]
  expect (tab.count(css(".true-place")), tab.count(css(".move")), tab.count(css(".in-trouble")))
    == (4, 3, 0)

  // The first chair's true place, its move, and the bar of its back.
  for points in [
    "45,218.5 55,218.5 55,228.5 45,228.5",
    "50,223.5 47.4,223.5",
    "42.4,218.5 52.4,218.5 52.4,221 42.4,221",
  ] {
    expect tab.count(css(".paper [points='{points}']")) == 1
  }

  tab.click("Show notes in color")
  expect tab.count(css(".true-place, .move, .paper text")) == 0
}

test "what lacks space is listed, until the gap is small enough" {
  tab = check_spacing([sized(:door, 300, 400, 90), sized(:window, 405, 400, 90)])
  expect tab.texts(css(".problems span")) == ["Door and Window are only 3.7 mm apart."]
  expect tab.texts(css(".verdict")) == ["1 problem to check"]
  expect tab.count(css(".in-trouble")) == 2
  tab.type("Gap for a fingertip", "3 mm")
  expect tab.texts(css(".verdict")) == ["Everything has room"]
  expect tab.is_visible("Everything is drawn at its true place and size.")
}

test "a lamp in the very middle of a huge table gets both of its problems explained" {
  tab = check_spacing([sized(:table, 400, 400, 400, 400), sized(:lamp, 400, 400, 40, 40)])
  expect tab.texts(css(".problems span")) == [
    "Table and Lamp have the same center, so there's no way to part them.",
    "Lamp has no room for its label.",
  ]
}

test "a tight leader is a problem of its label's own piece, until the gap is small enough" {
  tab = open_plan(strongroom())
  tab.click("Print the master")
  expect tab.texts(css("#key td:last-child")).has("Safe")
  tab.click("Check the spacing")
  expect tab.texts(css(".problems span"))
    == ["The line to the label of Safe passes only 3.3 mm from Front left."]
  expect tab.texts(css(".verdict")) == ["1 problem to check"]

  // The safe is 9 mm wide, in the middle of the sheet.
  expect tab.count(css(".in-trouble")) == 1
  expect tab.attribute(css(".in-trouble polygon"), "points")
    == "144,100.5 153,100.5 153,109.5 144,109.5"
  tab.click("Edit Safe")
  expect tab.value("Name in the key") == "Safe"

  tab.click("Check the spacing")
  tab.type("Gap for a fingertip", "3 mm")
  expect tab.texts(css(".verdict")) == ["Everything has room"]
}

test "a decanter that has no room on its table is only in the key, which is no problem" {
  plan = dining_table([prop("Decanter", 500, 300, side: 15)])
  tab = open_plan(Plan { ..plan, paper: :a4, is_landscape: false })
  tab.click("Print the master")
  expect tab.texts(css("#key td:last-child")) == ["Dining table, with Decanter on it"]
  expect tab.texts(css(".left-off span")) == ["Decanter is on Dining table."]
  tab.click("Check the spacing")
  expect tab.texts(css(".paper text")) == ["dt"] and tab.count(css(".true-place, .problems")) == 0
  expect tab.is_visible("Only in the key")
  expect tab.texts(css(".verdict")) == ["Everything that's drawn has room"]
  tab.click("Edit Decanter")
  expect tab.value("Name in the key") == "Decanter"
}

test "things that are only in the key are listed beside the problems, and aren't counted" {
  var plan = sideboard()
  for x in [700, 780] { _ = plan.pieces.add(Piece(:door, x, 100)) }
  tab = open_plan(plan)
  tab.click("Check the spacing")
  expect tab.texts(css(".verdict")) == ["1 problem to check"]
  expect tab.texts(css(".problems span")) == ["Door and Door 2 run into each other."]
  expect tab.texts(css(".left-off span"))
    == ["Telephone is on Sideboard.", "Lamp is on Sideboard.", "Clock is on Sideboard."]
}

test "a decanter that has room on its table is drawn there, enlarged and not moved" {
  tab = open_plan(dining_table([prop("Decanter", 500, 300, side: 15)]))
  tab.click("Check the spacing")
  expect tab.texts(css(".paper text")) == ["dt", "dc"]
  expect tab.texts(css("#changes td")) == ["Decanter", "dc", "0.0 mm", "0 cm", "", "× 1.62"]
  expect tab.texts(css(".verdict")) == ["Everything has room"]
    and not tab.is_visible("Only in the key")
  tab.click("Print the master")
  expect tab.texts(css("#key td:last-child")) == ["Decanter (on Dining table)", "Dining table"]
}

// The verdict, the problems and the moves, for these pieces on a stage of 10 m by 6 m.
fn findings_for(pieces: [Piece]) -> List<Text> {
  tab = open_plan(ten_by_six(pieces))
  tab.click("Check the spacing")
  tab.texts(css(".verdict")) + tab.texts(css(".problems span")) + moves(tab).sorted()
}

test "a floor lamp on a cabinet's long middle line is listed, and one just in front of it is parted" {
  cabinet = sized(:cabinet, 500, 300, 180, 45)
  expect findings_for([cabinet, Piece(:lamp, 440, 300)]) == [
    "2 problems to check",
    "Cabinet and Lamp run into each other.",
    "Lamp has no room for its label.",
  ]
  expect findings_for([cabinet, Piece(:lamp, 440, 295)])
    == ["Everything has room", "Cabinet 8.2 mm back", "Lamp 8.2 mm forward"]
}

test "a chair whose center is on a table's edge isn't tucked, and nor is a table of the same size" {
  table = Piece(:table, 500, 300)
  expect findings_for([table, Piece(:chair, 530, 260)])
    == ["Everything has room", "Chair 6.8 mm forward", "Table 6.8 mm back"]
  expect findings_for([table, Piece(:table, 560, 320)])
    == ["Everything has room", "Table 13.7 mm forward", "Table 2 13.7 mm back"]
}

// README.md gives this as a known limit.
test "a prop that stands on steps is drawn off them, and isn't listed" {
  expect findings_for([Piece(:steps, 500, 300), Piece(:prop, 505, 280)])
    == ["Everything has room", "Prop 17.1 mm forward"]
}
