import ../geometry { Point, Shape, crosses }
import ../plans { at_one_to_forty, base_with, sideboard, sized, ten_by_six }
import ../random_plans { Sketch }
import ../ruler
import ../set/plan { Paper }
import ../set/samples
import ./joints { is_meant_to_touch }

test "the samples have room for everything" {
  expect Layout.of(samples.morning_room()).problems.is_empty()
  expect Layout.of(samples.garret()).problems.is_empty()
}

test "a chair in a closet is listed as crowded, and as having no label" {
  walls = [sized(:wall, 400, 400, 600), sized(:wall, 400, 464, 600)]
  layout = Layout.of(at_one_to_forty(walls + [sized(:chair, 400, 432, 40, 40)]))
  expect layout.problems.has(:unlabeled(2))
  expect layout.problems.any(problem => problem is :crowded(_))
}

test "a symbol that's enlarged past the field is listed" {
  plan = at_one_to_forty([sized(:prop, 1, 400, 2, 2)])
  layout = Layout.of(plan)
  narrow = Rect { ..layout.frame.field, left: 20_751 }
  expect misfits(layout.figures, layout.tags, narrow) == [:outside(0)]
}

test "the largest and the smallest stage both fit every paper" (paper: Paper, is_landscape: Bool) {
  huge = at_one_to_forty([
    sized(:rug, 0, 0, 5000, 5000, turn: 450),
    sized(:bed, 5000, 5000, 5000, 5000, turn: 450),
  ])
  tiny = Plan {
    ..at_one_to_forty([sized(:prop, 0, 0, 1, 1, turn: 450)]),
    stage_width: 100,
    stage_depth: 100,
  }

  for plan in [huge, tiny] {
    expect not Layout.of(Plan { ..plan, paper, is_landscape }).problems
      .any(problem => problem is :outside(_))
  }
}

// The layout and its claim both go by `crosses`, so this goes by the ruler.
fn passes_through(figure: Figure, line: Shape) -> Bool {
  ends: List<Point> = [figure.home, figure.pose.center]
  ends.all(end => ruler.distance(ruler.speck(end), line) > 0.1)
    and ruler.distance(Shape { corners: ends }, line) == 0.0
}

test "only furniture moves, never far, and never through a wall" (sketch: Sketch) {
  layout = Layout.of(sketch.plan())
  for figure in layout.figures {
    limit = if figure.piece.kind.role == :furniture { 20_000 } else { 0 }
    expect figure.shift().x.abs() <= limit and figure.shift().y.abs() <= limit
    for other in layout.figures.filter(
      it => it.piece.kind is :wall | :curtain | :edge | :rug | :platform
    ) {
      lines = other.barriers(layout.scale)
      expect not lines.any(line => crosses(figure.home, figure.pose.center, line))
      expect not lines.any(line => passes_through(figure, Shape { ..line, radius: 0 }))
    }
  }
}

test "a pair is listed just if it's short of the chosen gap and isn't meant to touch" (
  sketch: Sketch,
) {
  layout = Layout.of(sketch.plan())
  for second, b in layout.figures {
    for first, a in layout.figures[..second] {
      gap = a.gap(b)
      may_touch = is_meant_to_touch(a.piece, b.piece) else continue
      expect layout.problems.has(:crowded(Crowding { first, second, gap }))
        == (gap < sketch.gap * 1000 and not may_touch)
    }
  }
}

test "a label is in the field, clear of the others, and a fingertip from other pieces" (
  sketch: Sketch,
) {
  layout = Layout.of(sketch.plan())
  for owner, placed in layout.tags {
    tag = placed else continue
    expect layout.frame.field.holds(tag.box)
    for i, figure in layout.figures {
      if i == owner { continue }
      expect figure.gap_to(tag.box.shape()) >= sketch.gap * 1000
      if layout.tags[i] is some(other) { expect other.box.shape().gap(tag.box.shape()) >= 6000 }
    }
  }
}

test "a lamp that's behind a long, slanted table isn't drawn in front of it" {
  (table, lamp) = (sized(:table, 700, 400, 600, 40, turn: 100), sized(:lamp, 940, 390, 20, 20))

  // The lamp is in line with the door, so it can't go round the end of the table.
  layout = Layout.of(at_one_to_forty([table, lamp, sized(:door, 940, 780, 90)]))
  from_table = layout.figures[1].pose.center.minus(layout.figures[0].pose.center)

  // The table's middle line comes forward by 0.176 for each step to the right.
  expect from_table.y < from_table.x * 176 / 1000
}

test "a sideboard is drawn alone, and isn't moved for the things on it" {
  layout = Layout.of(sideboard())
  expect layout.figures.map(figure => (figure.piece.name, figure.shift()))
    == [("Sideboard", Point(0, 0))]
  expect layout.left_off.map(thing => thing.name) == ["Telephone", "Lamp", "Clock"]
  expect layout.problems.is_empty()
}

test "a thing that hangs over the stage's edge from a base doesn't change the scale" {
  chair = sized(:chair, 30, 300, 45, 45)
  expect Layout.of(base_with(chair, [sized(:plant, 30, 300, 300, 300)])).scale
    == Layout.of(ten_by_six([chair])).scale
}
