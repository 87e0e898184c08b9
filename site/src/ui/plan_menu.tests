import codec
import random
import sha256
import test_tabs { BrowserTab, becomes_true, css, open_tab, wait }
import ../plans { sideboard, ten_by_six }
import ../set/piece { Piece }
import ./driver { enter, open_plan, open_with, saved, saved_bases, saved_places }

with test_tabs

fn choose(tab: BrowserTab, name: Str, contents: Str) {
  tab.add_file(name, "application/json", contents)
  tab.type(css("input[type=file]"), name)
}

test "a plan that's saved to a file can be opened again, more than once" {
  tab = open_with([Piece(:table, 300, 300), Piece(:chair, 600, 300)])
  original = saved(tab)
  tab.click("Save")
  for _ in 0..2 {
    tab.click("New")
    tab.click("Empty stage")
    expect tab.texts(css(".verdict")) == ["The stage is empty"]
    choose(tab, "plan.json", tab.downloads()[0].text())
    expect saved(tab) == original
  }
}

test "Undo brings back the plan that a sample replaced" {
  tab = open_with([Piece(:table, 300, 300)])
  original = saved(tab)
  tab.click("New")
  tab.click("Sample: a garret")
  expect tab.value("Title") == "La bohème, the garret"
  tab.click("Undo")
  expect saved(tab) == original
}

test "a file in which two pieces share a label is refused" {
  tab = open_with([Piece(:table, 300, 300), Piece(:chair, 600, 300)])
  original = saved(tab)
  choose(tab, "edited.json", json.encode(original).replace(`"ch"`, `"tb"`))
  expect becomes_true(5s, () => tab.is_visible("That file isn't a plan that this page saved."))
  expect saved(tab) == original
}

test "the page says so if the browser's saved plan is damaged" {
  tab = open_with([])
  expect tab.count(css("main .alert")) == 0
  tab.store(:local, "plan", "[")
  tab.reload()
  expect tab.has_text(css("main .alert"), "couldn't be read")
}

test "a plan that a sample replaced can still be brought back after a reload" {
  tab = open_with([Piece(:table, 300, 300)])
  original = saved(tab)
  tab.click("New")
  tab.click("Sample: a garret")
  tab.reload()
  tab.click("New")
  tab.click("Bring back “Untitled set” (1 piece)")
  expect saved(tab) == original
}

// The browser is searched, so that this doesn't depend on where a plan is kept.
test "however a plan is replaced, and whatever is looked at next, the browser still has it" {
  tab = open_with([Piece(:table, 300, 300)])
  original = json.encode(saved(tab))
  for start in [each("Empty stage", "Sample: a morning room", "Sample: a garret", "Open"), "Open"] {
    if start == "Open" {
      choose(tab, "other.json", json.encode(Plan { ..Plan(), title: "After {saved(tab).title}" }))
    } else {
      tab.click("New")
      tab.click(start)
    }

    expect json.encode(saved(tab)) != original
    tab.reload()
    expect tab.stored_keys(:local).any(key => (tab.stored(:local, key) else "").contains(original))
  }
}

test "a replaced plan's long title fits the menu on a phone" {
  title = "The Persecution and Assassination of Jean-Paul Marat, act 2"
  tab = open_plan(Plan { ..Plan(), title })
  tab.resize(390, 800)
  for item in ["New", "Sample: a garret", "New"] { tab.click(item) }
  expect tab.is_visible("Bring back “{title}” (0 pieces)")
  expect not tab.overflows_horizontally(css("[role=menu]"))
}

test "things are still on their base when a saved file is opened again" {
  tab = open_plan(sideboard())
  for button in ["Save", "New", "Empty stage"] { tab.click(button) }
  choose(tab, "plan.json", tab.downloads()[0].text())
  expect saved(tab) == sideboard() and saved_bases(tab) == [0, 1, 1, 1]
}

// The file, and the hash of its PDF, are from the page as it was before there were bases.
test "an older file opens with everything on the floor, and gives the PDF that it gave" {
  file = """
    \{"title":"Untitled set","stage_width":1000,"stage_depth":600,"paper":"a3","is_landscape":true,
    "gap":5,"pieces":\{"all":[
    \{"id":1,"kind":"cabinet","name":"Sideboard","label":"sd","is_label_chosen":false,
    "x":300,"y":500,"width":180,"depth":45,"turn":0},
    \{"id":2,"kind":"prop","name":"Telephone","label":"tl","is_label_chosen":false,
    "x":350,"y":500,"width":20,"depth":20,"turn":0},
    \{"id":3,"kind":"lamp","name":"Lamp","label":"lm","is_label_chosen":false,
    "x":240,"y":500,"width":25,"depth":25,"turn":0},
    \{"id":4,"kind":"prop","name":"Clock","label":"cl","is_label_chosen":false,
    "x":300,"y":500,"width":20,"depth":20,"turn":0}]}}
    """
  tab = open_with([])
  choose(tab, "older.json", file)
  expect saved_bases(tab) == [0, 0, 0, 0]

  // With their centers in front of the sideboard, they overlap it but aren't tucked under it.
  choose(tab, "untucked.json", file.replace(`"y":500,"width":2`, `"y":470,"width":2`))
  expect saved_places(tab) == [(300, 500), (350, 470), (240, 470), (300, 470)]
  for button in ["Print the master", "Download PDF"] { tab.click(button) }
  expect codec.hex(sha256.sha256(tab.downloads()[0].text()))
    == "f403619186fe82d088978dfc1c5d358d3ce5df3ba06076b174b3e57f516d286a"
}

test "a file is refused if a base is gone or is no base, or if what's on it is outside it or no thing" {
  file = json.encode(sideboard())
  first_piece = file[(file.find_bytes(`{"id":1`) else 0)..(file.find_bytes(`{"id":2`) else 0)]
  (from, to) = each(
    (first_piece, ""),
    (`"cabinet"`, `"rug"`),
    (`"x":350`, `"x":800`),
    (`"kind":"lamp"`, `"kind":"chair"`),
  )
  tab = open_with([Piece(:table, 300, 300)])
  original = saved(tab)
  choose(tab, "edited.json", file.replace(from, to))
  expect becomes_true(5s, () => tab.is_visible("That file isn't a plan that this page saved."))
  expect saved(tab) == original
}

fn pick_new(tab: BrowserTab, item: Str) {
  tab.click("New")
  tab.click(item)
}

test "going back and forth between two plans leaves a third in the menu, and the latest of each" {
  set_time_limit(120s)
  tab = open_tab("/")
  var latest = Map<Text, Plan>()
  for title in ["Act 1", "Act 2", "Act 3"] {
    pick_new(tab, "Empty stage")
    enter(tab, "Title", title)
    tab.click("Add table")
    latest[title] = saved(tab)
  }

  for _ in 0..20 {
    pick_new(tab, css("[role=menuitem]:nth-child(4)"))
    tab.press_in(css("#piece-1"), "right")
    latest[saved(tab).title] = saved(tab)
  }

  pick_new(tab, "Empty stage")
  tab.reload()
  tab.click("New")
  expect tab.texts(css(".replaced"))
    == [3, 2, 3, 2, 3, 2, 3, 2, 3, 1].map(it => "Bring back “Act {it}” (1 piece)")
  tab.press("escape")
  (position, title) = each((4, "Act 3"), (5, "Act 2"), (13, "Act 1"))
  pick_new(tab, css("[role=menuitem]:nth-child({position})"))
  expect saved(tab) == latest.get(title)
}

fn act(number: Int) -> Plan {
  Plan { ..ten_by_six([Piece(:table, 500, 300)]), title: "Act {number}" }
}

test "a plan that a full browser can't keep is downloaded, and the page says so" {
  tab = open_plan(act(1))
  tab.set_storage_full(true)
  pick_new(tab, "Empty stage")
  expect tab.texts(css(".verdict")) == ["The stage is empty"]
  expect tab.downloads().map(file => file.name) == ["Act 1.json"]
  expect tab.is_visible(
    "Opened “Untitled set”. This browser couldn't keep “Act 1”, so it was downloaded as a file."
  )
  expect not tab.has_text(css("body"), "the New menu brings back")

  tab.set_storage_full(false)
  tab.store(:local, "plan", json.encode(Plan()))
  tab.reload()
  choose(tab, "Act 1.json", tab.downloads()[0].text())
  expect saved(tab) == act(1)
}

test "the message that a plan was downloaded stays, and Undo still brings the plan back" {
  tab = open_plan(act(1))
  tab.set_storage_full(true)
  pick_new(tab, "Empty stage")
  wait(40s)
  expect tab.has_text(css(".toasts"), "couldn't keep “Act 1”, so it was downloaded as a file.")
  tab.click("Undo")
  expect shown(tab) == act(1)
}

test "with room in the browser, nothing is downloaded" {
  tab = open_plan(act(1))
  pick_new(tab, "Empty stage")
  expect tab.downloads().is_empty()
  expect tab.is_visible(
    "Opened “Untitled set”. Undo or the New menu brings back the plan that you had."
  )
}

// The page's own menu isn't asked, since it may offer a plan that a reload would lose.
fn is_on_stored_shelf(tab: BrowserTab, plan: Plan) -> Bool {
  json.decode<List<Plan>>(tab.stored(:local, "shelf") else "[]").has(plan)
}

// What's on the page, which a full browser may not have stored.
fn shown(tab: BrowserTab) -> Plan {
  tab.click("Save")
  json.decode<Plan>(tab.downloads().last()?.text() else "")
}

test "however plans are replaced as the browser fills and empties, each is stored or downloaded" {
  set_time_limit(120s)
  var rng = random.new(each(0..6))
  tab = open_plan(act(1))
  pick_new(tab, "Empty stage")
  for turn in 2..12 {
    tab.set_storage_full(rng.chance(0.6))
    if rng.chance(0.5) { enter(tab, "Title", "Act {turn}") }
    before = shown(tab)
    files_before = tab.downloads().size
    match rng.below(5) {
      0 => choose(tab, "other {turn}.json", json.encode(act(100 + turn)))
      1 => pick_new(tab, "Empty stage")
      2 => pick_new(tab, "Sample: a garret")
      else => if before != act(1) { pick_new(tab, css("[role=menuitem]:nth-child(4)")) }
    }

    files = copy tab.downloads()[files_before..]
    needs_file = shown(tab) != before
      and not [Plan(), samples.garret()].has(before)
      and not is_on_stored_shelf(tab, before)
    expect files.map(file => file.text()) == if needs_file { [json.encode(before)] } else { [] }
    expect tab.has_text(css(".toasts"), "keep “{before.title}”") or not needs_file
  }
}
