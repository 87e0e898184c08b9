import test_tabs { css, open_tab, role }
import ./print/printout { read_pdf }
import ./set/piece { Piece }
import ./ui/driver { enter, moves, open_with, pick_new, saved_places }

with test_tabs

test "Undo and Redo go through the changes one at a time" {
  tab = open_with([Piece(:table, 300, 300)])
  tab.click(css("#piece-1"))
  expect tab.is_disabled("Undo")
  tab.press("right")
  tab.press("delete")
  tab.press("ctrl+z")
  expect saved_places(tab) == [(305, 300)]
  tab.click("Undo")
  expect saved_places(tab) == [(300, 300)] and tab.is_disabled("Undo")
  tab.click("Redo")
  expect saved_places(tab) == [(305, 300)]
  tab.click("Add lamp")
  expect tab.is_disabled("Redo")
}

test "a piece that's undone in the middle of a drag stays undone" {
  tab = open_with([])
  tab.click("Add table")
  tab.point_at(css("#stage"), 7400.0, -4000.0)
  tab.pointer_down()
  tab.point_at(css("#stage"), 3000.0, -3000.0)
  tab.press("ctrl+z")
  tab.point_at(css("#stage"), 3000.0, 1500.0)
  tab.pointer_up()
  expect saved_places(tab).is_empty()

  // The next piece gets the same id, and mustn't inherit the drag.
  tab.click("Add chair")
  tab.point_at(css("#stage"), 2000.0, -2000.0)
  expect tab.attribute(css("#piece-1 > g"), "transform") == "translate(7400 -4000) rotate(0)"
}

test "two tabs work on one plan, and neither can undo the other's change" {
  first = open_with([])
  second = open_tab("/")
  first.click("Add table")
  second.click("Add chair")
  expect first.count(css(".piece")) == 2 and first.is_disabled("Undo")
  second.click("Undo")
  expect first.count(css(".piece")) == 1 and second.is_disabled("Undo")
}

test "random clicking and typing breaks nothing" {
  set_time_limit(120s)
  open_tab("/").run_random_steps(80)
}

test "the browser's own printout has no braille of the wrong size" {
  tab = open_tab("/")
  tab.click("Print the master")
  expect tab.is_visible(role(:img, "Plan")) and not tab.is_visible(css(".printout-note"))
  tab.set_printing(true)
  expect not tab.is_visible(role(:img, "Plan")) and tab.is_visible(css(".printout-note"))
}

test "every step fits a phone" {
  tab = open_tab("/")
  tab.resize(390, 800)
  for step in Step.all {
    tab.click(step.title)
    expect not tab.overflows_horizontally(css("html"))
  }
}

// This is the example in README.md.
test "a table, a chair and a lamp go from an empty stage to a master" {
  set_time_limit(120s)
  tab = open_tab("/")
  pick_new(tab, "Empty stage")
  expect (tab.value("Stage width (m)"), tab.value("Stage depth (m)")) == ("9.00", "5.50")
  for (kind, x, y) in [("table", "4.5", "3"), ("chair", "4.8", "2.5"), ("lamp", "4.1", "3.1")] {
    tab.click("Add {kind}")
    enter(tab, "Center from left (m)", x)
    enter(tab, "Center from front (m)", y)
  }

  expect tab.texts(css(".base option[value='{tab.value("Stands on")}']")) == ["Table"]

  tab.click("Check the spacing")
  expect tab.has_text(css("#scale"), "The scale is about 1:25.")
  expect tab.texts(css(".verdict")) == ["Everything has room"]
  expect moves(tab).sorted() == ["Chair 5.1 mm forward", "Lamp 5.1 mm back", "Table 5.1 mm back"]

  tab.click("Print the master")
  expect tab.texts(css("#key td")).chunks(3).map(row => "{row[0]} {row[2]}")
    == ["ch Chair", "lm Lamp (on Table)", "tb Table"]
  tab.click("Download PDF")
  [file] = tab.downloads() else panic("expected one download")
  expect file.name == "Untitled set.pdf" and read_pdf(file.text()).size == 2
}
