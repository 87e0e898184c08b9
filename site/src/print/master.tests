import ../layout/helpers { Sketch, at_one_to_forty }
import ../set/piece { Piece }
import ../set/plan { Plan }
import ./reading { is_readable, lines_of }

test "the drawing has the title, the labels, the scale and the audience" {
  layout = Layout.of(at_one_to_forty([Piece(:table, 300, 300), Piece(:lamp, 600, 300)]))
  expect lines_of(drawing(layout)) == ["untitled set", "tb", "lm", "#a m", "audience"]
  expect sheets(layout).map(sheet => sheet.name) == ["Plan", "Key"]
}

expect scale_bar(Scale { per_cm: 250 }) == ScaleBar { stands_for: "1 m", length: 25_000 }
expect scale_bar(Scale { per_cm: 199 }) == ScaleBar { stands_for: "2 m", length: 39_800 }
expect scale_bar(Scale { per_cm: 400 }) == ScaleBar { stands_for: "50 cm", length: 20_000 }

test "a title that's cut short is listed, and the key has all of it" {
  layout = Layout.of(Plan {
    ..Plan(),
    title: "Rosencrantz and Guildenstern are dead ☠",
    paper: :a4,
    is_landscape: false,
  })

  expect layout.problems == [:long_title, :unwritable("☠")]
  expect lines_of(drawing(layout))[0] == "rosencrantz and guildenstern"
  expect lines_of(sheets(layout)[1]) == ["key", "rosencrantz and guildenstern", "are dead "]
}

test "nothing is raised within 3 mm of any braille, whatever the set" (sketch: Sketch) {
  expect sheets(Layout.of(sketch.plan())).all(is_readable)
}

test "a label is on the drawing once, unless it's listed" (sketch: Sketch) {
  layout = Layout.of(sketch.plan())
  lines = lines_of(drawing(layout))
  for i, piece in layout.plan.pieces.all {
    expect lines.count(line => line == piece.label)
      == if layout.problems.has(:unlabeled(i)) { 0 } else { 1 }
  }
}
