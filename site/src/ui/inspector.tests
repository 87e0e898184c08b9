import json
import test_tabs { BrowserTab, becomes_true, css }
import ../plans { cabinet_and_letter, sideboard, sized, ten_by_six }
import ../set/plan { Plan }
import ./driver {
  download, enter, open_file, open_plan, open_with, pick_new, saved, saved_bases, saved_places,
}

with test_tabs

test "a piece is added, named and measured" {
  tab = open_with([])
  tab.click("Add table")
  enter(tab, "Name in the key", " Writing desk ")
  enter(tab, "Center from left (m)", "2.5")
  enter(tab, "Center from front (m)", "1.25")
  enter(tab, "Width (m)", "1")
  enter(tab, "Depth (m)", "0.6")
  enter(tab, "Turn (°)", "-22.5")
  expect saved(tab).pieces.all == [
    Piece {
      ..sized(:table, 250, 125, 100, 60, turn: 3375),
      id: 1,
      name: "Writing desk",
      label: "wd",
    },
  ]
  expect tab.attribute(css("#piece-1 > g"), "transform") == "translate(2500 -1250) rotate(337.5)"
  expect ["width", "height"].map(side => tab.attribute(css("#piece-1 .body"), side) else "")
    == ["1000", "600"]
}

test "a new piece can be moved by the keys at once, and duplicated" {
  tab = open_with([])
  tab.click("Add chair")
  tab.press("right")
  tab.click("Duplicate")
  expect tab.value("Name in the key") == "Chair 2"
  expect saved_places(tab) == [(745, 400), (650, 400)]
  tab.click("Remove")
  expect saved_places(tab) == [(745, 400)]
}

test "an entry that can't be used is explained, and the field goes back" {
  tab = open_with([Piece(:table, 300, 300), Piece(:chair, 600, 300)])
  before = saved(tab)
  tab.type("What to measure", "Chair")
  for (field, typed, kept, message) in [
    ("Braille label", "TB", "ch", "That label already stands for Table."),
    ("Braille label", "c2", "ch", "A label is two or three letters, from a to z."),
    ("Name in the key", "  ", "Chair", "Name in the key has to have 1 to 60 characters."),
    ("Width (m)", "0", "0.45", "Width has to be from 0.01 to 50 m."),
    ("Depth (m)", "120", "0.45", "Depth has to be from 0.01 to 50 m."),
  ] {
    enter(tab, field, typed)
    expect tab.is_visible(message) and tab.value(field) == kept
  }

  expect saved(tab) == before
}

test "a stage is from 1 m to 50 m each way" {
  tab = open_plan(ten_by_six([]))
  enter(tab, "Stage width (m)", "0.99")
  expect tab.is_visible("Stage width has to be from 1.00 to 50 m.")
  expect tab.value("Stage width (m)") == "10.00"
  enter(tab, "Stage depth (m)", "50.01")
  expect tab.is_visible("Stage depth has to be from 1.00 to 50 m.")
  expect saved(tab) == ten_by_six([]) and tab.is_disabled("Undo")

  enter(tab, "Stage width (m)", "1")
  enter(tab, "Stage depth (m)", "50")
  expect (saved(tab).stage_width, saved(tab).stage_depth) == (100, 5000)
}

test "a plan of 80 pieces takes no more, and says so" {
  full = ten_by_six(List.filled_by(80, i => Piece(:chair, 50 + i % 10 * 100, 40 + i / 10 * 75)))
  tab = open_plan(full)
  tab.type("What to measure", "Chair")
  tab.click(each("Add lamp", "Duplicate"))
  expect tab.is_visible("A plan can have up to 80 pieces.")
  expect saved(tab) == full and tab.is_disabled("Undo")
}

test "a chosen label outlasts a new name, until it's cleared" {
  tab = open_with([Piece(:chair, 600, 300)])
  tab.click(css("#piece-1"))
  enter(tab, "Braille label", "KIN")
  enter(tab, "Name in the key", "Throne")
  expect tab.value("Braille label") == "kin"
  enter(tab, "Braille label", "")
  expect tab.value("Braille label") == "th"
}

test "a name that's left half typed goes to its own piece, and not the next one clicked" {
  tab = open_with([Piece(:table, 300, 300), Piece(:chair, 600, 300)])
  tab.click(css("#piece-1"))
  tab.type("Name in the key", "Altar")
  tab.click(css("#piece-2"))
  expect saved(tab).pieces.all.map(piece => piece.name) == ["Altar", "Chair"]
  expect tab.value("Name in the key") == "Chair"
}

test "a smaller stage leaves the pieces where they were measured" {
  tab = open_with([Piece(:table, 1200, 700)])
  enter(tab, "Title", "Endgame")
  enter(tab, "Stage width (m)", "6")
  enter(tab, "Stage depth (m)", "4")
  plan = saved(tab)
  expect (plan.title, plan.stage_width, plan.stage_depth) == ("Endgame", 600, 400)
  expect saved_places(tab) == [(1200, 700)]
  expect tab.texts(css(".verdict")) == ["Everything has room"]
}

test "a problem leads to its piece, where it can be put right" {
  tab = open_with([sized(:door, 300, 400, 90), sized(:window, 405, 400, 90)])
  tab.click("Check the spacing")
  tab.click("Edit Window")
  expect tab.texts(css(".verdict")) == ["1 problem to check"]
  tab.press("right")
  expect tab.texts(css(".verdict")) == ["Everything has room"]
}

test "the fields show the measurements of the stage, and then of the piece that's selected" {
  tab = open_with([sized(:table, 250, 125, 110, 60, turn: 305)])
  expect (tab.value("Stage width (m)"), tab.value("Stage depth (m)")) == ("14.80", "8.00")
  tab.type("What to measure", "Table")
  fields = ["Center from left (m)", "Center from front (m)", "Width (m)", "Depth (m)", "Turn (°)"]
  expect fields.map(field => tab.value(field)) == ["2.50", "1.25", "1.10", "0.60", "30.5"]
}

test "a name that's left half typed is kept when a finger picks another piece" {
  tab = open_with([Piece(:table, 300, 300), Piece(:chair, 600, 300)])
  tab.click(css("#piece-1"))
  tab.type("Name in the key", "Altar")
  tab.tap(css("#piece-2"))
  expect saved(tab).pieces.all.map(piece => piece.name) == ["Altar", "Chair"]
}

type Leaving = click | tap | drag_by_finger | tap_the_wings | tap_a_step | tap_add

fn leave(tab: BrowserTab, how: Leaving) {
  match how {
    :click => tab.click(css("#piece-2"))
    :tap => tab.tap(css("#piece-2"))
    :drag_by_finger => {
      tab.finger_down(css("#stage"), 6000.0, -3000.0)
      tab.finger_move(css("#stage"), 8000.0, -5000.0)
      tab.finger_up()
      expect saved_places(tab)[1] == (800, 500)
    }
    :tap_the_wings => tab.tap(css(".wings"))
    :tap_a_step => tab.tap("Check the spacing")
    :tap_add => tab.tap("Add lamp")
  }
}

test "what's typed in a field is kept, however the field is left" {
  set_time_limit(120s)
  how = each(Leaving.click, :tap, :drag_by_finger, :tap_the_wings, :tap_a_step, :tap_add)
  tab = open_with([Piece(:table, 300, 300), Piece(:chair, 600, 300)])
  start = json.encode(saved(tab))
  for (subject, field, typed, kept) in [
    ("The stage", "Title", "Endgame", `"title":"Endgame"`),
    ("Table", "Width (m)", "1.23", `"width":123`),
    ("Chair", "Braille label", "xyz", `"label":"xyz"`),
  ] {
    tab.store(:local, "plan", start)
    tab.reload()
    tab.type("What to measure", subject)
    tab.type(field, typed)
    leave(tab, how)
    expect json.encode(saved(tab)).contains(kept)
  }
}

test "only a thing has a field for what it stands on, which offers the floor and each base" {
  tab = open_with([
    Piece(:rug, 300, 300), Piece(:bed, 600, 300), Piece(:plant, 900, 300),
    Piece(:fireplace, 900, 600),
  ])
  tab.type("What to measure", "Bed")
  expect not tab.is_visible("Stands on")
  tab.type("What to measure", "Plant")
  expect tab.texts(css(".base option")) == ["The floor", "Bed", "Fireplace"]
  tab.type("Stands on", "Fireplace")
  expect saved_bases(tab) == [0, 0, 4, 0] and saved_places(tab)[2] == (900, 600)
  tab.click("Undo")
  expect saved_bases(tab) == [0, 0, 0, 0] and saved_places(tab)[2] == (900, 300)
  expect tab.value("Stands on") == ""
}

test "a telephone is typed off a sideboard and on again, and stays on the floor once it's put there" {
  tab = open_plan(sideboard())
  tab.type("What to measure", "Telephone")
  for (typed, base) in [("3.9", "1"), ("3.91", ""), ("3.5", "1")] {
    enter(tab, "Center from left (m)", typed)
    expect tab.value("Stands on") == base
  }

  tab.type("Stands on", "The floor")
  tab.press_in(css("#piece-2"), "left")
  expect saved_bases(tab) == [0, 0, 1, 1] and saved_places(tab)[1] == (345, 500)
  enter(tab, "Center from left (m)", "8")
  tab.type("Stands on", "Sideboard")
  expect saved_bases(tab) == [0, 1, 1, 1] and saved_places(tab)[1] == (300, 500)
}

test "a sideboard is moved, turned, narrowed and removed, and Undo takes back each in one step" {
  tab = open_plan(sideboard())
  tab.type("What to measure", "Sideboard")
  enter(tab, "Center from left (m)", "6")
  enter(tab, "Center from front (m)", "4")
  expect saved_places(tab) == [(600, 400), (650, 400), (540, 400), (600, 400)]
  enter(tab, "Turn (°)", "90")
  turned = saved(tab)
  expect saved_places(tab) == [(600, 400), (600, 350), (600, 460), (600, 400)]
  expect turned.pieces.all.all(piece => piece.turn == 900)

  enter(tab, "Width (m)", "1.1")
  expect saved_places(tab) == [(600, 400), (600, 350), (600, 400), (600, 400)]
  tab.click("Undo")
  expect saved(tab) == turned

  tab.click("Remove")
  expect saved_places(tab) == [(600, 350), (600, 460), (600, 400)] and saved_bases(tab) == [0, 0, 0]
  tab.click("Undo")
  expect saved(tab) == turned and saved_bases(tab) == [0, 1, 1, 1]
}

test "a piece's kind can be any that the buttons add, in their order and words" {
  tab = open_with([Piece(:round_table, 300, 300), Piece(:chair, 600, 300)])
  expect not tab.is_visible("Kind")
  tab.type("What to measure", "Round table")
  expect tab.is_visible("Kind") and tab.value("Kind") == "round_table"
  expect tab.texts(css(".kind option")) == tab.texts(css(".kinds button"))
  expect tab.count(css(".kind option")) == 18
  tab.type("What to measure", "Chair")
  expect tab.value("Kind") == "chair"
}

fn values(tab: BrowserTab, fields: [Str]) -> Text {
  fields.map(field => tab.value(field)).join("|")
}

fn name_and_label(tab: BrowserTab) -> Text { values(tab, ["Name in the key", "Braille label"]) }
fn width_and_depth(tab: BrowserTab) -> Text { values(tab, ["Width (m)", "Depth (m)"]) }

test "a table is made round, as one step for Undo, and its own kind is no step" {
  tab = open_plan(ten_by_six([]))
  tab.click("Add table")
  place = ["Center from left (m)", "Center from front (m)", "Turn (°)"]
  for i, typed in ["3", "2", "30"] { enter(tab, place[i], typed) }
  before = saved(tab)
  expect (name_and_label(tab), width_and_depth(tab)) == ("Table|tb", "1.40|0.80")

  tab.type("Kind", "Round table")
  expect (name_and_label(tab), width_and_depth(tab)) == ("Round table|rt", "1.40|0.80")
  expect saved_places(tab) == [(300, 200)] and saved(tab).pieces.all[0].turn == 300
  expect tab.attribute(css("#piece-1"), "aria-pressed") == "true"
  expect tab.attribute(css("#piece-1 .is-round_table .body"), "rx") == "400"

  tab.click("Undo")
  expect saved(tab) == before and name_and_label(tab) == "Table|tb" and tab.value("Kind") == "table"
  tab.type("Kind", "Table")
  tab.fire_event("Kind", "change")
  expect saved(tab) == before and not tab.is_disabled("Redo")
}

test "a name and a label follow the kind, unless they were typed" {
  tab = open_plan(ten_by_six([]))
  tab.click("Add chair")
  tab.click("Add table")
  tab.type("Kind", "Chair")
  expect (name_and_label(tab), width_and_depth(tab)) == ("Chair 2|cr", "1.40|0.80")
  enter(tab, "Braille label", "zz")
  tab.type("Kind", "Sofa")
  expect name_and_label(tab) == "Sofa|zz"
  enter(tab, "Name in the key", "Sofa bed")
  tab.type("Kind", "Bed")
  expect name_and_label(tab) == "Sofa bed|zz" and tab.value("Kind") == "bed"
}

test "a name that's left half typed is kept when a kind is chosen" {
  tab = open_with([Piece(:table, 300, 300)])
  tab.type("What to measure", "Table")
  tab.type("Name in the key", "Altar")
  tab.type("Kind", "Cabinet")
  expect saved(tab).pieces.all.map(piece => (piece.kind, piece.name[..])) == [(:cabinet, "Altar")]
}

fn against_the_back_wall(piece: Piece) -> Plan {
  ten_by_six([Piece { ..sized(:wall, 500, 600, 1000), name: "Back wall" }, piece])
}

// What the page's PDF has, once it's back at the first step.
fn master_of(tab: BrowserTab) -> Text {
  tab.click("Print the master")
  file = download(tab, "Download PDF")
  tab.click("Set the stage")
  file
}

test "a cabinet that's made a fireplace is drawn as one, and no longer moved" {
  hearth = Piece { ..sized(:cabinet, 500, 575, 130, 40), name: "Hearth" }
  tab = open_plan(against_the_back_wall(hearth))
  tab.click("Check the spacing")
  expect tab.texts(css("#changes td")) == ["Hearth", "hr", "4.3 mm", "12 cm", "forward", "no"]

  tab.click("Set the stage")
  tab.type("What to measure", "Hearth")
  tab.type("Kind", "Fireplace")
  expect width_and_depth(tab) == "1.30|0.40"
  tab.click("Check the spacing")
  expect tab.is_visible("Everything is drawn at its true place and size.")
  expect tab.texts(css(".verdict")) == ["Everything has room"]
  expect master_of(tab)
    == master_of(open_plan(against_the_back_wall(Piece { ..hearth, kind: :fireplace })))
}

test "a window is made a door, steps, a curtain and a rug, which is saved" {
  garden = Piece { ..sized(:window, 300, 600, 120), name: "Garden" }
  tab = open_plan(against_the_back_wall(garden))
  tab.type("What to measure", "Garden")
  as_window = master_of(tab)
  tab.type("Kind", "Door")
  as_door = master_of(tab)

  tab.type("Kind", "Steps")
  expect width_and_depth(tab) == "1.20|0.80"
  tab.type("Kind", "Curtain")
  expect tab.value("Length (m)") == "1.20" and not tab.is_visible("Depth (m)")
  tab.type("Kind", "Rug")
  expect width_and_depth(tab) == "1.20|1.60" and tab.is_visible("Depth (m)")

  as_rug = saved(tab)
  file = download(tab, "Save")
  pick_new(tab, "Empty stage")
  open_file(tab, "plan.json", file)
  expect becomes_true(5s, () => saved(tab) == as_rug) and as_rug.pieces.all[1].kind == :rug

  added = Piece { ..Piece(:door, 300, 600), width: 120, name: "Garden" }
  expect as_door == master_of(open_plan(against_the_back_wall(added))) and as_door != as_window
}

test "a letter is drawn on its desk once that's a table" {
  tab = open_plan(cabinet_and_letter("Desk"))
  tab.click("Print the master")
  expect tab.texts(css("#key td:last-child")) == ["Desk, with Letter on it"]
  tab.click("Set the stage")
  tab.type("What to measure", "Desk")
  tab.type("Kind", "Table")
  tab.click("Check the spacing")
  expect tab.texts(css(".paper text")) == ["ds", "lt"]
  expect tab.texts(css(".verdict")) == ["Everything has room"]
  tab.click("Print the master")
  expect tab.texts(css("#key td:last-child")) == ["Desk", "Letter (on Desk)"]
}

test "one Undo puts things back on a base that was made a platform" {
  tab = open_plan(sideboard())
  tab.type("What to measure", "Sideboard")
  places = saved_places(tab)
  tab.type("Kind", "Platform")
  expect saved_bases(tab) == [0, 0, 0, 0] and saved_places(tab) == places
  tab.click("Undo")
  expect saved(tab) == sideboard()

  tab.type("What to measure", "Clock")
  tab.type("Kind", "Plant")
  expect tab.value("Stands on") == "1"
  tab.type("Kind", "Chair")
  expect not tab.is_visible("Stands on") and saved_bases(tab) == [0, 1, 1, 0]
}
