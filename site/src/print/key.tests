import ../plans { at_one_to_forty, base_with, dining_table, prop, sideboard, sized }
import ../set/piece { Name }
import ../set/plan { Paper, Plan }
import ./audit { check_ruler_marks }
import ./reading { is_readable, lines_of, spelled }

test "the key has the title, and then each label and name in the labels' order" {
  plan =
    at_one_to_forty([Piece(:table, 300, 300), Piece(:chair, 600, 300), Piece(:chair, 900, 300)])
  expect sheets(Layout.of(plan)).map(lines_of)
    == [["key", "untitled set", "ch", "chair", "cr", "chair #b", "tb", "table"]]
}

test "an empty stage still has a key" {
  expect sheets(Layout.of(Plan())).map(lines_of) == [["key", "untitled set"]]
}

test "the key says so if a label had to be left off the drawing" {
  plan = at_one_to_forty([
    sized(:wall, 400, 400, 600), sized(:wall, 400, 464, 600), Piece(:lamp, 400, 432),
  ])
  expect rows(Layout.of(plan)).map(row => row.lines.map(line => line.text).join("/"))
    == ["Lamp (no label)", "Wall 2", "Wall"]
}

test "the longest key has every label once, on any paper" (paper: Paper, is_landscape: Bool) {
  name = "An overstuffed Victorian button-backed armchair"
  chairs = List.filled_by(80, i => Piece { ..Piece(:chair, i % 10 * 150, i / 10 * 100), name })
  plan = Plan { ..at_one_to_forty(chairs), title: name, paper, is_landscape }
  all_sheets = sheets(Layout.of(plan))
  expect all_sheets[1].name == "Key 2 of {all_sheets.size}"
  expect all_sheets.all(is_readable)
  lines = all_sheets.flat_map(lines_of)
  for piece in plan.pieces.all { expect lines.count(line => line == piece.label) == 1 }
}

test "each row has its own piece's symbol, between the label and the name" {
  sheet = sheets(Layout.of(at_one_to_forty([Piece(:wall, 300, 300), Piece(:lamp, 900, 300)])))[0]
  drawn = sheet.marks[3..].filter(mark => mark is not :braille(_, _))
  wall = Mark.stroke([Point(34_000, 57_000), Point(50_000, 57_000)], 2000)
  expect drawn == symbols.draw(symbols.sample(:lamp, Point(42_000, 42_000))) + [wall]
}

fn wordings(plan: Plan) -> List<Text> {
  layout = Layout.of(plan)
  rows(layout).map(row => wording(layout, row.piece))
}

test "a base's row names the things that are left off, in the order that they were added" {
  var plan = sideboard()
  expect sheets(Layout.of(plan)).map(lines_of)
    == [["key", "untitled set", "sd", "sideboard1 with", "telephone1 lamp and", "clock on it"]]
  expect wordings(plan) == ["Sideboard, with Telephone, Lamp and Clock on it"]

  // On the floor, the lamp is level with the sideboard's center, so it can't reach a long edge.
  plan.pieces.stand(3, none)
  expect wordings(plan) == ["Lamp (no label)", "Sideboard, with Telephone and Clock on it"]

  // The vase takes the id that the telephone had.
  plan.pieces.remove(2)
  id = plan.pieces.add(prop("Vase", 0, 0))
  plan.pieces.stand(id, 1)
  expect wordings(plan)[1] == "Sideboard, with Clock and Vase on it"
}

test "a base that has no label says so before it names its things" {
  closet = [sized(:wall, 400, 400, 600), sized(:wall, 400, 440, 600)]
  plan = base_with(sized(:chair, 400, 420, 20, 20), [prop("Hat", 400, 420)], among: closet)
  expect wordings(plan)[0] == "Chair (no label), with Hat on it"
}

test "a row that's too long for a column runs on, and loses no word" {
  (paper, is_landscape) = (each(Paper.all), each(false, true))
  names = List.filled_by(30, i => {
    Name.of("Keepsake {10 + i} from the long voyage round the Cape of Good Hope")
      else panic("too long")
  })

  // The bed's row comes before the sideboard's, and the wall's comes after it.
  cabinet = sideboard().pieces.all[0]
  plan = base_with(cabinet, names.map(it => prop(it, 0, 0)), among: [
    Piece(:bed, 800, 200), Piece(:wall, 200, 100),
  ])
  all_sheets = sheets(Layout.of(Plan { ..plan, paper, is_landscape }))
  expect names.all(name => name.size == 60) and all_sheets.size > 1
  for sheet in all_sheets {
    expect is_readable(sheet)
    check_ruler_marks(sheet)
  }

  // Each sheet begins with its number and the title.
  row = "Sideboard, with {names[..29].join(", ")} and {names[29]} on it"
  expect all_sheets.flat_map(sheet => lines_of(sheet)[2..]).join(" ")
    == spelled(braille.transcribe("bd Bed sd {row} wl Wall"))
  expect lines_of(all_sheets[0]).has("sd")
}

test "a row that just fills a column is kept in one, and a line more makes it run on" {
  // A portrait A4 sheet has room for 24 lines, and each of these names takes one.
  starts = [23, 24].map(count => {
    things = List.filled_by(count, i => prop(Name.of("Candlesticks {10 + i}") else "?", 0, 0))
    plan = base_with(sideboard().pieces.all[0], things, among: [Piece(:bed, 800, 200)])
    row = rows(Layout.of(Plan { ..plan, paper: :a4, is_landscape: false }))[1]
    (row.lines.size, row.sheet, last_sheet(row))
  })

  expect starts == [(24, 1, 1), (25, 0, 1)]
}

test "a thing that's drawn has its own row, and its table names only the others" {
  plan = dining_table([prop("Decanter", 500, 300, side: 15), prop("Glass", 500, 300, side: 10)])
  expect wordings(plan) == ["Decanter (on Dining table)", "Dining table, with Glass on it"]
}
