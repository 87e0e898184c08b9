import ../plans { at_one_to_forty, sized, ten_by_six }
import ../random_plans { Sketch }
import ../ruler
import ../set/kinds { Kind }
import ../set/piece { Name, Piece }
import ../set/plan { Plan }
import ./pdf
import ./reading { inked, is_raised, is_readable, lines_of, spelled }

test "the drawing has the title, the labels, the scale and the audience" {
  layout = Layout.of(at_one_to_forty([Piece(:table, 300, 300), Piece(:lamp, 600, 300)]))
  expect lines_of(drawing(layout)) == ["untitled set", "tb", "lm", "#a m", "audience"]
  expect sheets(layout).map(sheet => sheet.name) == ["Plan", "Key"]
}

expect scale_bar(Scale { per_cm: 250 }) == ScaleBar { stands_for: "1 m", length: 25_000 }
expect scale_bar(Scale { per_cm: 199 }) == ScaleBar { stands_for: "2 m", length: 39_800 }
expect scale_bar(Scale { per_cm: 400 }) == ScaleBar { stands_for: "50 cm", length: 20_000 }

test "a title that's cut short is listed, and the key has all of it" {
  layout = Layout.of(Plan {
    ..Plan(),
    title: "Rosencrantz and Guildenstern are dead ☠",
    paper: :a4,
    is_landscape: false,
  })

  expect layout.problems == [:long_title, :unwritable("☠")]
  expect lines_of(drawing(layout))[0] == "rosencrantz and guildenstern"
  expect lines_of(sheets(layout)[1]) == ["key", "rosencrantz and guildenstern", "are dead "]
}

test "nothing is raised within 3 mm of any braille, whatever the set" (sketch: Sketch) {
  expect sheets(Layout.of(sketch.plan())).all(is_readable)
}

test "a label is on the drawing once, unless it's listed" (sketch: Sketch) {
  layout = Layout.of(sketch.plan())
  lines = lines_of(drawing(layout))
  for i, piece in layout.plan.pieces.all {
    expect lines.count(line => line == piece.label)
      == if layout.problems.has(:unlabeled(i)) { 0 } else { 1 }
  }
}

test "a label is nearest its own piece, or on a clear leader that touches it" (sketch: Sketch) {
  layout = Layout.of(sketch.plan())
  (marks, leaders) = (drawing(layout).marks, layout.tags.filter_map(tag => tag?.leader))
  for i, figure in layout.figures {
    label = marks.first_where(
      it => it is :braille(cells, _) and spelled(cells) == figure.piece.label
    ) else continue
    box = inked(label)[0]
    if layout.tags[i]?.leader is some(line) {
      expect marks.has(:stroke(line.corners, 400)) and figure.gap_to(line) <= 0
      expect ruler.distance(ruler.speck(line.corners[1]), box) < 8000.0
      expect layout.figures.all(other => other == figure or other.gap_to(line) >= 2000)
      expect leaders.all(other => other == line or ruler.distance(other, line) >= 1999.0)
      for other in layout.tags.filter_map(tag => tag?.box.shape()).filter(it => it != box) {
        expect ruler.distance(line, other) >= 4999.0
      }
    } else {
      expect layout.figures.all(other => other == figure or figure.gap_to(box) < other.gap_to(box))
    }
  }
}

test "any title and name can be set in braille" (title: Name, name: Name) {
  plan = Plan {
    ..at_one_to_forty([Piece { ..Piece(:chair, 300, 300), name }]),
    title,
    paper: :a4,
    is_landscape: false,
  }

  expect sheets(Layout.of(plan)).all(is_readable)
}

test "a title that has no braille at all leaves its line empty, and is listed" {
  layout = Layout.of(Plan { ..Plan(), title: "★" })
  expect lines_of(drawing(layout))[0] == "" and layout.problems == [:unwritable("★")]
}

test "a door cuts a gap in its wall, even if the wall was added later" {
  marks =
    drawing(Layout.of(at_one_to_forty([Piece(:door, 300, 400), Piece(:wall, 300, 400)]))).marks
  wall = Mark.stroke([Point(62_500, 148_500), Point(137_500, 148_500)], 2000)
  gap = Mark.fill(
    Rect { left: 88_750, top: 145_500, right: 111_250, bottom: 151_500 }.shape().corners,
    :white,
  )
  expect marks.filter(mark => mark == wall or mark == gap) == [wall, gap]
}

test "a rug's edge stops at a fireplace or at steps, and not at a platform" {
  // The rug's back edge begins at 62.9, 123.9, in the open middle of the other piece.
  shows = [Kind.fireplace, :steps, :platform].map(kind => {
    plan = at_one_to_forty([sized(kind, 150, 500, 200, 176), sized(:rug, 300, 400, 300, 200)])
    is_raised(drawing(Layout.of(plan)).marks, Point(62_900, 123_900))
  })

  expect shows == [false, false, true]
}

// The PDF of a wall, a chair, and a piece near both whose kind is changed as its details are typed.
fn pdf_with(kind: Kind, changed_to: Kind) -> Text {
  chair = Piece { ..Piece(:chair, 600, 540), name: "Pew" }
  var plan = ten_by_six([Piece(:wall, 500, 600), Piece(kind, 0, 0), chair])
  plan.pieces.update(Piece { ..plan.pieces.all[1], x: 500, y: 560, width: 123, turn: 150 })
  plan.pieces.change_kind(2, changed_to)

  changed = copy plan.pieces.all[1]
  depth = if changed_to.role.has_depth { 77 } else { changed.depth }
  plan.pieces.update(Piece { ..changed, name: "Mine", label: "zz", is_label_chosen: true, depth })
  pdf.write(sheets(Layout.of(plan)))
}

test "after a change of kind, the master is that of a piece that was added as that kind" {
  to = each(Kind.all)
  expected = pdf_with(to, changed_to: to)
  for from in Kind.all { expect pdf_with(from, changed_to: to) == expected }
}
