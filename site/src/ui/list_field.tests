import random
import test_tabs { BrowserTab, css, open_tab }
import ../plans { base_with, cabinet_and_letter, prop, sized, ten_by_six }
import ../set/kinds { Kind }
import ../set/piece { Piece }
import ../set/plan { Plan }
import ./driver { open_plan, saved, saved_bases, saved_places }

with test_tabs

// The focus is put on the list without opening it.
fn press_all(tab: BrowserTab, list: Str, keys: [Str]) {
  tab.focus(list)
  for key in keys { tab.press(key) }
}

fn open_cabinet() -> BrowserTab {
  tab = open_plan(cabinet_and_letter("Cabinet"))
  tab.type("What to measure", "Cabinet")
  tab
}

test "a kind that's typed in the closed list keeps the depth and the things, and is one step" {
  (keys, name, rows) = each(
    ("s o f a tab", "Sofa", "Sofa, with Letter on it"),
    ("r o u n d tab", "Round table", "Letter (on Round table)|Round table"),
  )
  tab = open_cabinet()
  press_all(tab, "Kind", keys.words().list())
  expect ["Name in the key", "Width (m)", "Depth (m)"].map(field => tab.value(field))
    == [name, "2.20", "1.00"]
  tab.click("Print the master")
  expect tab.texts(css("#key td:last-child")).join("|") == rows
  tab.click("Undo")
  expect saved(tab) == cabinet_and_letter("Cabinet") and tab.is_disabled("Undo")
}

test "going up the closed list of kinds and down again changes nothing" {
  tab = open_cabinet()
  press_all(tab, "Kind", List.filled(6, "up"))
  expect tab.value("Kind") == "rug"
  for _ in 0..6 { tab.press("down") }
  expect saved(tab) == cabinet_and_letter("Cabinet") and tab.is_disabled("Undo")
}

test "a lamp stays put when the keys pass a chair on the way to its table" {
  plan =
    ten_by_six([Piece(:chair, 200, 200), sized(:table, 500, 300, 220, 100), Piece(:lamp, 580, 330)])
  tab = open_plan(plan)
  tab.type("What to measure", "Lamp")
  press_all(tab, "Stands on", ["down", "down", "tab"])
  expect saved_bases(tab) == [0, 0, 2] and saved_places(tab)[2] == (580, 330)
  tab.click("Undo")
  expect saved(tab) == plan
}

// Most of the kinds and bases here would lose something, if they were chosen in passing.
fn study() -> Plan {
  base_with(sized(:cabinet, 500, 300, 220, 100), [prop("Letter", 550, 320)], among: [
    Piece(:chair, 200, 200), Piece(:table, 800, 200), Piece(:table, 500, 300),
  ])
}

// `way` is a piece to select, or a step to go to.
fn start_at(tab: BrowserTab, way: Str) {
  if way == "Check the spacing" { tab.click(way) } else { tab.type("What to measure", way) }
}

test "in every list, any keys give the plan of picking the last entry, and one Undo takes it back" {
  set_time_limit(120s)
  (way, list) = each(
    ("Cabinet", "Kind"),
    ("Letter", "Kind"),
    ("Letter", "Stands on"),
    ("Check the spacing", "Size"),
    ("Check the spacing", "Way round"),
    ("Check the spacing", "Gap for a fingertip"),
  )
  tab = open_plan(study())
  start_at(tab, way)
  for seed in 0..5 { check_keys(tab, list, seed) }
}

// It leaves the plan as it found it.
fn check_keys(tab: BrowserTab, list: Str, seed: Int) {
  var rng = random.new(seed)
  tab.focus(list)
  for _ in 0..rng.between(2, 8) {
    tab.press(rng.choice(["up", "up", "down", "down", "home", "end", "s", "t", "c", "l"]) else "up")
  }

  by_keys = saved(tab)
  entry = tab.texts(css("label:focus-within option[value='{tab.value(list)}']"))[0]
  expect tab.is_disabled("Undo") == (by_keys == study())
  if by_keys != study() and rng.chance(0.5) { tab.click("Undo") } else { tab.press("ctrl+z") }
  expect saved(tab) == study() and tab.is_disabled("Undo")
  tab.type(list, entry)
  expect saved(tab) == by_keys
  tab.press("ctrl+z")
}

fn kind_and_depth(tab: BrowserTab) -> (Kind, Int) {
  piece = saved(tab).pieces.all[3]
  (piece.kind, piece.depth)
}

fn focus_on_kind() -> BrowserTab {
  tab = open_plan(study())
  start_at(tab, "Cabinet")
  tab.focus("Kind")
  tab
}

test "leaving the list or opening it ends a choice, so the next is a step of its own" {
  between = each("tab shift+tab", "enter escape", "alt+down escape", "ctrl+c space escape")
  tab = focus_on_kind()
  tab.press("home")
  for key in between.words() { tab.press(key) }
  tab.press("end")
  expect kind_and_depth(tab) == (:prop, 20)
  tab.click("Undo")
  expect kind_and_depth(tab) == (:wall, 10)
  tab.click("Undo")
  expect saved(tab) == study()
}

test "each pick is a choice of its own, even after keys" {
  tab = focus_on_kind()
  tab.press("home")
  tab.type("Kind", "Sofa")
  tab.type("Kind", "Bed")
  for earlier in [(Kind.bed, 85), (:sofa, 85), (:wall, 10)] {
    expect kind_and_depth(tab) == earlier
    tab.click("Undo")
  }

  expect saved(tab) == study()
}

test "a space that's typed as part of an entry doesn't end the choice" {
  tab = open_plan(study())
  start_at(tab, "Letter")
  for key in ["t", "a", "b", "l", "e", "space", "2"] { tab.press_in("Stands on", key) }
  expect saved_bases(tab)[4] == 3 and saved_places(tab)[4] == (550, 320)
  tab.click("Undo")
  expect saved(tab) == study()
}

test "Undo ends a choice, and keys that end where they began leave it to be redone" {
  tab = focus_on_kind()
  for key in ["home", "down", "ctrl+z", "up"] { tab.press(key) }
  expect kind_and_depth(tab) == (:bed, 100) and tab.is_disabled("Redo")
  tab.press("down")
  tab.click("Redo")
  expect kind_and_depth(tab) == (:curtain, 10)
}

test "a choice that's under way is saved, and doesn't erase another tab's change" {
  first = focus_on_kind()
  first.press("up")
  second = open_tab("/")
  second.click("Add lamp")
  first.press("up")
  expect kind_and_depth(first) == (:sofa, 100) and saved(first).pieces.all.size == 6
  first.click("Undo")
  expect kind_and_depth(first) == (:bed, 100) and saved(first).pieces.all.size == 6
  expect first.is_disabled("Undo")
}
