// Helpers for the page tests.
import json
import test_tabs { BrowserTab, css, open_tab }
import ../plans { at_one_to_forty }
import ../set/piece { Piece }
import ../set/plan { Plan }

// Opens the page on a stage of 14.8 m by 8 m with these pieces, which A3 shows at 1:40.
pub fn open_with(pieces: [Piece]) -> BrowserTab { open_plan(at_one_to_forty(pieces)) }

pub fn open_plan(plan: Plan) -> BrowserTab {
  tab = open_tab("/")
  tab.store(:local, "plan", json.encode(plan))
  tab.reload()
  tab
}

pub fn enter(tab: BrowserTab, field: Str, text: Str) {
  tab.type(field, text)
  tab.press("enter")
}

pub fn pick_new(tab: BrowserTab, item: Str) {
  tab.click("New")
  tab.click(item)
}

pub fn open_file(tab: BrowserTab, name: Str, contents: Str) {
  tab.add_file(name, "application/json", contents)
  tab.type(css("input[type=file]"), name)
}

// Clicks a button, and reads the file that it gives.
pub fn download(tab: BrowserTab, button: Str) -> Text {
  count = tab.downloads().size
  tab.click(button)
  [file] = tab.downloads()[count..] else panic("expected one download")
  file.text()
}

pub fn saved(tab: BrowserTab) -> Plan { json.decode<Plan>(tab.stored(:local, "plan") else "") }

// The id of each piece's base, or 0 for the floor.
pub fn saved_bases(tab: BrowserTab) -> List<Int> {
  saved(tab).pieces.all.map(piece => piece.base else 0)
}

pub fn saved_places(tab: BrowserTab) -> List<(Int, Int)> {
  saved(tab).pieces.all.map(piece => (piece.x, piece.y))
}

// From the table of changes, each piece that moved, with how far and which way.
pub fn moves(tab: BrowserTab) -> List<Text> {
  rows = tab.texts(css("#changes td")).chunks(6).map(row => (row[0], row[2], row[4]))
  rows.filter(row => row.1 != "0.0 mm").map(((name, far, way)) => "{name} {far} {way}")
}
