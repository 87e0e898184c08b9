import random
import test_tabs { BrowserTab, css }
import ../layout/helpers { laid, prop, sized }
import ../set/piece { Piece }
import ../set/plan { Plan }
import ./driver { open_plan, saved }

with test_tabs

// Most of the kinds and bases here would lose something, if they were chosen in passing.
fn study() -> Plan {
  laid(
    [
      Piece(:chair, 200, 200),
      Piece(:table, 800, 200),
      Piece(:table, 500, 300),
      sized(:cabinet, 500, 300, 220, 100),
    ],
    [prop("Letter", 550, 320)],
  )
}

// `way` is a piece to select, or a step to go to.
fn start_at(tab: BrowserTab, way: Str) {
  if way == "Check the spacing" { tab.click(way) } else { tab.type("What to measure", way) }
}

test "in every list, any keys give the plan of picking the last entry, and one Undo takes it back" {
  set_time_limit(120s)
  (way, list) = each(
    ("Cabinet", "Kind"),
    ("Letter", "Kind"),
    ("Letter", "Stands on"),
    ("Check the spacing", "Size"),
    ("Check the spacing", "Way round"),
    ("Check the spacing", "Gap for a fingertip"),
  )
  var rng = random.new(each(0..5))
  tab = open_plan(study())
  start_at(tab, way)
  tab.focus(list)
  for _ in 0..rng.between(2, 8) {
    tab.press(rng.choice(["up", "up", "down", "down", "home", "end", "s", "t", "c", "l"]) else "up")
  }

  by_keys = saved(tab)
  entry = tab.texts(css("label:focus-within option[value='{tab.value(list)}']"))[0]
  if rng.chance(0.5) { tab.press("tab") }
  expect tab.is_disabled("Undo") == (by_keys == study())
  tab.press("ctrl+z")
  expect saved(tab) == study() and tab.is_disabled("Undo")
  tab.type(list, entry)
  expect saved(tab) == by_keys
}
