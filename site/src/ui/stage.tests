import test_tabs { BrowserTab, css, role }
import ../plans { cabinet_and_letter, dining_table, prop, sideboard, sized, ten_by_six }
import ../set/piece { Name }
import ./driver { enter, open_plan, open_with, saved, saved_bases, saved_places }

with test_tabs

// Points at a spot that's given in centimeters from the left and the front.
fn point(tab: BrowserTab, x: Int, y: Int) { tab.point_at(css("#stage"), F64(x * 10), F64(-y * 10)) }

fn start_drag(tab: BrowserTab, from: (Int, Int), to: (Int, Int)) {
  point(tab, from.0, from.1)
  tab.pointer_down()
  point(tab, to.0, to.1)
}

fn drawn_at(tab: BrowserTab) -> Text? { tab.attribute(css("#piece-1 > g"), "transform") }

test "a piece follows the pointer, and is saved when it's let go" {
  tab = open_with([Piece(:table, 300, 300)])
  start_drag(tab, (310, 290), (510, 390))
  expect drawn_at(tab) == "translate(5000 -4000) rotate(0)"
  expect saved_places(tab) == [(300, 300)]
  tab.pointer_up()
  point(tab, 900, 100)
  expect drawn_at(tab) == "translate(5000 -4000) rotate(0)"
  expect saved_places(tab) == [(500, 400)]
}

test "Escape abandons a drag" {
  tab = open_with([Piece(:table, 300, 300)])
  start_drag(tab, (300, 300), (500, 400))
  expect drawn_at(tab) == "translate(5000 -4000) rotate(0)"
  tab.press("escape")
  point(tab, 600, 400)
  tab.pointer_up()
  expect drawn_at(tab) == "translate(3000 -3000) rotate(0)"
  expect saved_places(tab) == [(300, 300)]
}

test "the handles resize and turn the piece that's selected" {
  tab = open_with([sized(:table, 300, 300, 200, 100)])
  tab.click(css("#piece-1"))
  start_drag(tab, (400, 250), (500, 150))
  tab.pointer_up()
  start_drag(tab, (350, 401), (700, 250))
  tab.pointer_up()
  table = saved(tab).pieces.all[0]
  expect (table.x, table.y, table.width, table.depth, table.turn) == (350, 250, 300, 200, 900)
}

test "a click doesn't pull a door into a wall" {
  tab = open_with([sized(:door, 300, 370, 90), sized(:wall, 300, 400, 400)])
  tab.click(css("#piece-1"))
  expect saved_places(tab)[0] == (300, 370)
}

test "the keys move a piece, and remove it" {
  tab = open_with([Piece(:table, 300, 300), Piece(:chair, 600, 300)])
  tab.click(css("#piece-1"))
  for key in ["up", "up", "right", "shift+left", "shift+down"] { tab.press(key) }
  expect saved_places(tab) == [(304, 309), (600, 300)]
  tab.press("delete")
  tab.press("delete")
  expect saved_places(tab) == [(600, 300)]
}

test "the keys select a piece and let it go, remove it, and undo and redo that" {
  tab = open_plan(ten_by_six([Piece(:table, 500, 300)]))
  tab.focus(css("#piece-1"))
  for (key, is_selected) in [("enter", true), ("escape", false), ("space", true)] {
    tab.press(key)
    expect tab.is_visible("Name in the key") == is_selected
    expect tab.is_visible("Stage width (m)") != is_selected and tab.is_disabled("Undo")
  }

  for removal in ["backspace", "ctrl+y", "ctrl+shift+z"] {
    tab.press(removal)
    expect saved_places(tab).is_empty()
    tab.press("ctrl+z")
    expect saved_places(tab) == [(500, 300)]
  }
}

test "a second finger doesn't take over a drag, and a canceled touch changes nothing" {
  tab = open_with([Piece(:table, 300, 300), Piece(:table, 900, 300)])
  tab.finger_down(css("#stage"), 3000.0, -3000.0)
  tab.finger_move(css("#stage"), 5000.0, -4000.0)
  tab.finger_down(css("#stage"), 9000.0, -3000.0, finger: 2)
  tab.finger_move(css("#stage"), 9000.0, -6000.0, finger: 2)
  tab.finger_up(finger: 2)
  expect drawn_at(tab) == "translate(5000 -4000) rotate(0)"
  tab.cancel_touch()
  expect drawn_at(tab) == "translate(3000 -3000) rotate(0)"
  expect saved_places(tab) == [(300, 300), (900, 300)]
}

test "things follow a base while it's dragged, and can be dragged off it and on again" {
  tab = open_plan(sideboard())
  start_drag(tab, (380, 490), (680, 390))
  expect tab.attribute(css("#piece-2 > g"), "transform") == "translate(6500 -4000) rotate(0)"
  tab.pointer_up()
  expect saved_places(tab) == [(600, 400), (650, 400), (540, 400), (600, 400)]

  start_drag(tab, (650, 400), (650, 200))
  tab.pointer_up()
  expect saved_bases(tab) == [0, 0, 1, 1]
  start_drag(tab, (650, 200), (670, 400))
  tab.pointer_up()
  expect saved_bases(tab) == [0, 1, 1, 1]
}

fn names(tab: BrowserTab) -> List<Text> { tab.texts(css(".names text")) }

test "a desk and the letter at its center show one name, and a screen reader gets both" {
  tab = open_plan(cabinet_and_letter("Desk"))
  tab.resize(1400, 900)
  tab.type("What to measure", "Desk")
  tab.type("Kind", "Table")
  tab.type("What to measure", "Letter")
  expect names(tab) == ["Desk", "Letter"]
  enter(tab, "Width (m)", "0.8")
  enter(tab, "Depth (m)", "0.6")
  for (subject, name) in [("The stage", "Desk"), ("Desk", "Desk"), ("Letter", "Letter")] {
    tab.type("What to measure", subject)
    expect names(tab) == [name]
    expect tab.is_visible(role(:button, "Desk")) and tab.is_visible(role(:button, "Letter"))
  }

  tab.type("Stands on", "The floor")
  enter(tab, "Center from left (m)", "8")
  expect names(tab) == ["Desk", "Letter"]
}

test "a base's name comes back as a thing is dragged clear of it" {
  tab = open_plan(dining_table([prop("Teapot", 500, 310)]))
  expect names(tab) == ["Dining table"]
  start_drag(tab, (500, 310), (510, 310))
  expect names(tab) == ["Teapot"]
  point(tab, 590, 310)
  expect names(tab) == ["Dining table", "Teapot"]
}

// The widths of names are estimated, so this asks the browser where they really are.
test "a thing's name is left out before it touches its base's, and not long before" {
  set_time_limit(120s)
  name = each(Name("Teapot"), "WOODEN MUG", "little tin lid", "Самовар")
  tab = open_plan(dining_table([prop(name, 555, 320)]))
  tab.resize(1400, 900)
  expect names(tab) == ["Dining table"]
  for _ in 0..10 {
    tab.press_in(css("#piece-2"), "right")
    if names(tab).size == 2 { break }
  }

  [base, thing] = tab.bounding_boxes(css(".names text")) else panic("expected both names")
  expect 0.0 < thing.x - (base.x + base.width) < 20.0
}

test "a teapot that's nudged over a tucked-in chair and back is on its table again" {
  var plan =
    ten_by_six([Piece(:table, 500, 300), Piece(:chair, 520, 255), prop("Teapot", 530, 280)])
  plan.pieces.stand(3, 1)
  tab = open_plan(plan)
  tab.press_in(css("#piece-3"), "down")
  expect saved_bases(tab)[2] == 2 and saved_places(tab)[2] == (530, 275)
  tab.press("up")
  expect saved_bases(tab)[2] == 1 and saved_places(tab)[2] == (530, 280)
  tab.click("Print the master")
  expect tab.texts(css("#key td:last-child")).has("Teapot (on Table)")

  tab.click("Set the stage")
  tab.type("Stands on", "The floor")
  tab.press_in(css("#piece-3"), "up")
  expect saved_bases(tab)[2] == 0 and saved_places(tab)[2] == (530, 285)
}
