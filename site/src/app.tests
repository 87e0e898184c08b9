import test_tabs { css, open_tab, role }
import ./set/piece { Piece }
import ./ui/driver { open_with, saved_places }

with test_tabs

test "Undo and Redo go through the changes one at a time" {
  tab = open_with([Piece(:table, 300, 300)])
  tab.click(css("#piece-1"))
  expect tab.is_disabled("Undo")
  tab.press("right")
  tab.press("delete")
  tab.press("ctrl+z")
  expect saved_places(tab) == [(305, 300)]
  tab.click("Undo")
  expect saved_places(tab) == [(300, 300)] and tab.is_disabled("Undo")
  tab.click("Redo")
  expect saved_places(tab) == [(305, 300)]
  tab.click("Add lamp")
  expect tab.is_disabled("Redo")
}

test "a piece that's undone in the middle of a drag stays undone" {
  tab = open_with([])
  tab.click("Add table")
  tab.point_at(css("#stage"), 7400.0, -4000.0)
  tab.pointer_down()
  tab.point_at(css("#stage"), 3000.0, -3000.0)
  tab.press("ctrl+z")
  tab.point_at(css("#stage"), 3000.0, 1500.0)
  tab.pointer_up()
  expect saved_places(tab).is_empty()

  // The next piece gets the same id, and mustn't inherit the drag.
  tab.click("Add chair")
  tab.point_at(css("#stage"), 2000.0, -2000.0)
  expect tab.attribute(css("#piece-1 > g"), "transform") == "translate(7400 -4000) rotate(0)"
}

test "two tabs work on one plan, and neither can undo the other's change" {
  first = open_with([])
  second = open_tab("/")
  first.click("Add table")
  second.click("Add chair")
  expect first.count(css(".piece")) == 2 and first.is_disabled("Undo")
  second.click("Undo")
  expect first.count(css(".piece")) == 1 and second.is_disabled("Undo")
}

test "random clicking and typing breaks nothing" {
  set_time_limit(120s)
  open_tab("/").run_random_steps(80)
}

test "the browser's own printout has no braille of the wrong size" {
  tab = open_tab("/")
  tab.click("Print the master")
  expect tab.is_visible(role(:img, "Plan")) and not tab.is_visible(css(".printout-note"))
  tab.set_printing(true)
  expect not tab.is_visible(role(:img, "Plan")) and tab.is_visible(css(".printout-note"))
}

test "every step fits a phone" {
  tab = open_tab("/")
  tab.resize(390, 800)
  for step in Step.all {
    tab.click(step.title)
    expect not tab.overflows_horizontally(css("html"))
  }
}
