import codec
import random
import sha256
import test_tabs { BrowserTab, becomes_true, css, open_tab, wait }
import ../plans { sideboard, ten_by_six }
import ../set/piece { Piece }
import ./driver {
  download, enter, open_file, open_plan, open_with, pick_new, saved, saved_bases, saved_places,
}

with test_tabs

test "a plan that's saved to a file can be opened again, more than once" {
  tab = open_with([Piece(:table, 300, 300), Piece(:chair, 600, 300)])
  original = saved(tab)
  file = download(tab, "Save")
  for _ in 0..2 {
    pick_new(tab, "Empty stage")
    expect tab.texts(css(".verdict")) == ["The stage is empty"]
    open_file(tab, "plan.json", file)
    expect saved(tab) == original
  }
}

test "Undo brings back the plan that a sample replaced" {
  tab = open_with([Piece(:table, 300, 300)])
  original = saved(tab)
  pick_new(tab, "Sample: a garret")
  expect tab.value("Title") == "La bohème, the garret"
  tab.click("Undo")
  expect saved(tab) == original
}

test "a file in which two pieces share a label is refused" {
  tab = open_with([Piece(:table, 300, 300), Piece(:chair, 600, 300)])
  original = saved(tab)
  open_file(tab, "edited.json", json.encode(original).replace(`"ch"`, `"tb"`))
  expect becomes_true(5s, () => tab.is_visible("That file isn't a plan that this page saved."))
  expect saved(tab) == original
}

test "the page says so if the browser's saved plan is damaged" {
  tab = open_with([])
  expect tab.count(css("main .alert")) == 0
  tab.store(:local, "plan", "[")
  tab.reload()
  expect tab.has_text(css("main .alert"), "couldn't be read")
}

test "a plan that a sample replaced can still be brought back after a reload" {
  tab = open_with([Piece(:table, 300, 300)])
  original = saved(tab)
  pick_new(tab, "Sample: a garret")
  tab.reload()
  pick_new(tab, "Bring back “Untitled set” (1 piece)")
  expect saved(tab) == original
}

// The browser is searched, so that this doesn't depend on where a plan is kept.
test "however a plan is replaced, and whatever is looked at next, the browser still has it" {
  tab = open_with([Piece(:table, 300, 300)])
  original = json.encode(saved(tab))
  for start in [each("Empty stage", "Sample: a morning room", "Sample: a garret", "Open"), "Open"] {
    if start == "Open" {
      open_file(tab, "other.json", json.encode(Plan {
        ..Plan(),
        title: "After {saved(tab).title}",
      }))
    } else {
      pick_new(tab, start)
    }

    expect json.encode(saved(tab)) != original
    tab.reload()
    expect tab.stored_keys(:local).any(key => (tab.stored(:local, key) else "").contains(original))
  }
}

test "a replaced plan's long title fits the menu on a phone" {
  title = "The Persecution and Assassination of Jean-Paul Marat, act 2"
  tab = open_plan(Plan { ..Plan(), title })
  tab.resize(390, 800)
  pick_new(tab, "Sample: a garret")
  tab.click("New")
  expect tab.is_visible("Bring back “{title}” (0 pieces)")
  expect not tab.overflows_horizontally(css("[role=menu]"))
}

test "things are still on their base when a saved file is opened again" {
  tab = open_plan(sideboard())
  file = download(tab, "Save")
  pick_new(tab, "Empty stage")
  open_file(tab, "plan.json", file)
  expect saved(tab) == sideboard() and saved_bases(tab) == [0, 1, 1, 1]
}

// A file as the page wrote them before there were bases. Its sideboard is 5 m from the front, and a
// telephone, a lamp and a clock are `y` cm from the front.
fn older_file(y: Int) -> Text {
  """
    \{"title":"Untitled set","stage_width":1000,"stage_depth":600,"paper":"a3","is_landscape":true,
    "gap":5,"pieces":\{"all":[
    \{"id":1,"kind":"cabinet","name":"Sideboard","label":"sd","is_label_chosen":false,
    "x":300,"y":500,"width":180,"depth":45,"turn":0},
    \{"id":2,"kind":"prop","name":"Telephone","label":"tl","is_label_chosen":false,
    "x":350,"y":{y},"width":20,"depth":20,"turn":0},
    \{"id":3,"kind":"lamp","name":"Lamp","label":"lm","is_label_chosen":false,
    "x":240,"y":{y},"width":25,"depth":25,"turn":0},
    \{"id":4,"kind":"prop","name":"Clock","label":"cl","is_label_chosen":false,
    "x":300,"y":{y},"width":20,"depth":20,"turn":0}]}}
    """
}

test "an older file opens with everything on the floor, even what's within a base" {
  tab = open_with([])
  open_file(tab, "older.json", older_file(500))
  expect saved_bases(tab) == [0, 0, 0, 0]
}

// The hash is from that older page. The three things overlap the sideboard, but their centers are
// in front of it.
test "an older file in which nothing is tucked gives the PDF that it gave" {
  tab = open_with([])
  open_file(tab, "older.json", older_file(470))
  expect saved_places(tab) == [(300, 500), (350, 470), (240, 470), (300, 470)]
  tab.click("Print the master")
  expect codec.hex(sha256.sha256(download(tab, "Download PDF")))
    == "f403619186fe82d088978dfc1c5d358d3ce5df3ba06076b174b3e57f516d286a"
}

test "a file is refused if a base is gone or is no base, or if what's on it is outside it or no thing" {
  file = json.encode(sideboard())
  first_piece = file[(file.find_bytes(`{"id":1`) else 0)..(file.find_bytes(`{"id":2`) else 0)]
  (from, to) = each(
    (first_piece, ""),
    (`"cabinet"`, `"rug"`),
    (`"x":350`, `"x":800`),
    (`"kind":"lamp"`, `"kind":"chair"`),
  )
  tab = open_with([Piece(:table, 300, 300)])
  original = saved(tab)
  open_file(tab, "edited.json", file.replace(from, to))
  expect becomes_true(5s, () => tab.is_visible("That file isn't a plan that this page saved."))
  expect saved(tab) == original
}

test "going back and forth between two plans leaves a third in the menu, and the latest of each" {
  set_time_limit(120s)
  tab = open_tab("/")
  var latest = Map<Text, Plan>()
  for title in ["Act 1", "Act 2", "Act 3"] {
    pick_new(tab, "Empty stage")
    enter(tab, "Title", title)
    tab.click("Add table")
    latest[title] = saved(tab)
  }

  for _ in 0..20 {
    pick_new(tab, css("[role=menuitem]:nth-child(4)"))
    tab.press_in(css("#piece-1"), "right")
    latest[saved(tab).title] = saved(tab)
  }

  pick_new(tab, "Empty stage")
  tab.reload()
  tab.click("New")
  expect tab.texts(css(".replaced"))
    == [3, 2, 3, 2, 3, 2, 3, 2, 3, 1].map(it => "Bring back “Act {it}” (1 piece)")
  tab.press("escape")
  (position, title) = each((4, "Act 3"), (5, "Act 2"), (13, "Act 1"))
  pick_new(tab, css("[role=menuitem]:nth-child({position})"))
  expect saved(tab) == latest.get(title)
}

fn act(number: Int) -> Plan {
  Plan { ..ten_by_six([Piece(:table, 500, 300)]), title: "Act {number}" }
}

test "a plan that a full browser can't keep is downloaded, and the page says so" {
  tab = open_plan(act(1))
  tab.set_storage_full(true)
  pick_new(tab, "Empty stage")
  expect tab.texts(css(".verdict")) == ["The stage is empty"]
  expect tab.downloads().map(file => file.name) == ["Act 1.json"]
  expect tab.is_visible(
    "Opened “Untitled set”. This browser couldn't keep “Act 1”, so it was downloaded as a file."
  )
  expect not tab.has_text(css("body"), "the New menu brings back")

  tab.set_storage_full(false)
  tab.store(:local, "plan", json.encode(Plan()))
  tab.reload()
  open_file(tab, "Act 1.json", tab.downloads()[0].text())
  expect saved(tab) == act(1)
}

test "the message that a plan was downloaded stays, and Undo still brings the plan back" {
  tab = open_plan(act(1))
  tab.set_storage_full(true)
  pick_new(tab, "Empty stage")
  wait(40s)
  expect tab.has_text(css(".toasts"), "couldn't keep “Act 1”, so it was downloaded as a file.")
  tab.click("Undo")
  expect shown(tab) == act(1)
}

test "with room in the browser, nothing is downloaded" {
  tab = open_plan(act(1))
  pick_new(tab, "Empty stage")
  expect tab.downloads().is_empty()
  expect tab.is_visible(
    "Opened “Untitled set”. Undo or the New menu brings back the plan that you had."
  )
}

// The page's own menu isn't asked, since it may offer a plan that a reload would lose.
fn is_on_stored_shelf(tab: BrowserTab, plan: Plan) -> Bool {
  json.decode<List<Plan>>(tab.stored(:local, "shelf") else "[]").has(plan)
}

// What's on the page, which a full browser may not have stored.
fn shown(tab: BrowserTab) -> Plan { json.decode<Plan>(download(tab, "Save")) }

test "however plans are replaced as the browser fills and empties, each is stored or downloaded" {
  set_time_limit(120s)
  var rng = random.new(each(0..6))
  tab = open_plan(act(1))
  pick_new(tab, "Empty stage")
  for turn in 2..12 {
    // The browser drops any download after the tenth in a second.
    wait(1s)
    tab.set_storage_full(rng.chance(0.6))
    if rng.chance(0.5) { enter(tab, "Title", "Act {turn}") }
    before = shown(tab)
    files_before = tab.downloads().size
    match rng.below(5) {
      0 => open_file(tab, "other {turn}.json", json.encode(act(100 + turn)))
      1 => pick_new(tab, "Empty stage")
      2 => pick_new(tab, "Sample: a garret")
      else => if before != act(1) { pick_new(tab, css("[role=menuitem]:nth-child(4)")) }
    }

    files = copy tab.downloads()[files_before..]
    needs_file = shown(tab) != before
      and not [Plan(), samples.garret()].has(before)
      and not is_on_stored_shelf(tab, before)
    expect files.map(file => file.text()) == if needs_file { [json.encode(before)] } else { [] }
    expect tab.has_text(css(".toasts"), "keep “{before.title}”") or not needs_file
  }
}
