import random
import ../plans { base_with, dining_table, prop, sized, ten_by_six }
import ../random_plans { Sketch, supper, with_things }
import ../set/kinds
import ../set/plan { Plan }
import ./layout { Layout }
import ./report

fn drawn(layout: Layout) -> List<Text> { layout.figures.map(figure => Text(figure.piece.name)) }

fn is_inside(layout: Layout, label: Size, table: Size) -> Bool {
  layout.tags[label] is some(tag) and layout.figures[table].bounds().holds(tag.box)
}

test "a decanter is drawn in the middle of its table, whose label goes beside it" {
  layout = Layout.of(dining_table([prop("Decanter", 500, 300, side: 15)]))
  [table, decanter] = layout.figures else panic("they aren't both drawn")
  expect (decanter.width, decanter.pose.center) == (9000, table.pose.center)
  expect is_inside(layout, 1, 0) and layout.tags[0]?.box.bottom == table.bounds().top - 3010
  expect layout.problems.is_empty() and layout.left_off.is_empty()
}

test "a glass in the decanter's place is left off, and changes nothing" {
  (decanter, glass) = (prop("Decanter", 500, 300, side: 15), prop("Glass", 500, 300, side: 10))
  (with_glass, without) =
    (Layout.of(dining_table([decanter, glass])), Layout.of(dining_table([decanter])))
  expect with_glass.figures == without.figures and with_glass.tags == without.tags
  expect with_glass.left_off.map(thing => thing.name) == ["Glass"]
}

test "a letter goes with its desk, but not past the center of a window" {
  room = [
    Piece { ..sized(:wall, 500, 600, 1000), name: "Back wall" },
    sized(:window, 0, 550, 60, turn: 900),
  ]
  table = Piece { ..sized(:table, 300, 545, 220, 100), name: "Desk" }
  layout = Layout.of(base_with(table, [prop("Letter", 340, 555)], among: room))
  [_, window, desk, letter] = layout.figures else panic("they aren't all drawn")
  expect layout.figures[..3] == Layout.of(ten_by_six(room + [table])).figures
  expect (report.millimeters(desk.shift().y), desk.shift().x) == ("4.4 mm", 0)
  expect letter.shift().y > 0 and letter.pose.center.y < window.pose.center.y
  expect letter.pose.center.x > desk.pose.center.x and is_inside(layout, 3, 2)
  expect report.verdict(layout) == "Everything has room"
  expect report.changes(layout).map(change => (change.name, change.direction))
    == [("Desk", "forward"), ("Letter", "forward")]

  // With no window, it goes all the way.
  free = Layout.of(base_with(table, [prop("Letter", 340, 555)], among: room[..1]))
  expect free.figures[2].shift() == free.figures[1].shift()
}

test "only a table or a round table has a thing drawn on it, however large the base" {
  kind = each(kinds.Kind.all.filter(it => it.is_base()))
  layout = Layout.of(base_with(sized(kind, 500, 300, 300, 300), [Piece(:lamp, 500, 300)]))
  expect layout.left_off.is_empty() == (kind is :table | :round_table)
}

test "an earlier thing's label moves over for a later thing" {
  decanter = prop("Decanter", 500, 300)
  alone = Layout.of(dining_table([decanter]))
  layout = Layout.of(dining_table([decanter, prop("Glass", 540, 300)]))
  expect drawn(layout) == ["Dining table", "Decanter", "Glass"]
  middle = layout.figures[0].pose.center.x
  expect (alone.tags[1]?.box.left else 0) > middle
    and (layout.tags[1]?.box.right else middle) < middle
}

// The table is 6 mm from a wall on every side, which leaves no room for a label between them.
fn boxed_in(width: Int, things: [Piece]) -> Layout {
  walls = [-1, 1].flat_map(side => [
    sized(:wall, 500, 300 + side * 50, width + 40),
    sized(:wall, 500 + side * (width / 2 + 20), 300, 100, turn: 900),
  ])
  Layout.of(base_with(sized(:table, 500, 300, width, 60), things, among: walls))
}

test "a table's label that can't go outside goes by its edge, or else keeps a thing off" {
  layout = boxed_in(220, [prop("Vase", 500, 300)])
  expect is_inside(layout, 4, 4) and is_inside(layout, 5, 4) and layout.problems.is_empty()

  // This table has room for either label, but not for both.
  expect boxed_in(100, [prop("Vase", 480, 300)]).tags == boxed_in(100, []).tags
  expect Layout.of(base_with(sized(:table, 500, 300, 100, 60), [prop("Vase", 480, 300)])).left_off
    .is_empty()
}

fn shifts(things: [Piece]) -> List<Text> {
  Layout.of(dining_table(things)).figures[1..].map(figure => {
    "{figure.piece.name} {(figure.shift().x + 500).floor_div(1000)} {(figure.shift().y + 500).floor_div(1000)}"
  })
}

// The table's edges are 39.9 mm and 17.7 mm from its center, on the inside.
test "a thing at a table's corner shifts in, by as little as leaves the gap" {
  expect shifts([prop("Bell", 610, 350)]) == ["Bell -10 10"]
}

test "of two things that are too close, the one that was added later gives way" {
  (cup, jug) = (prop("Cup", 480, 300), prop("Jug", 500, 301))
  expect shifts([prop("Cup", 490, 300), prop("Jug", 510, 300)]) == ["Cup 0 0", "Jug 7 0"]
  expect shifts([prop("Jug", 510, 300), prop("Cup", 490, 300)]) == ["Jug 0 0", "Cup -7 0"]

  // The jug is in line with the table's center, so it can't give way to the side.
  expect shifts([cup, jug]) == ["Cup 0 0"] and shifts([jug, cup]) == ["Jug 0 0", "Cup -7 0"]
}

test "a thing that would have to go more than 20 mm is left off" {
  table = sized(:table, 500, 300, 600, 400)

  // A tray of 1 m is 37 mm wide, and so its center has to be 24.3 mm inside the table's edge.
  layouts = [788, 789].map(x => Layout.of(base_with(table, [prop("Tray", x, 300, side: 100)])))
  expect layouts.map(layout => layout.left_off.size) == [0, 1]
}

test "a thing isn't moved across a rug's edge with its table" {
  (rug, table) = (sized(:rug, 300, 300, 400, 400), sized(:table, 420, 300, 180, 100))
  layouts = [460, 505].map(x => Layout.of(base_with(table, [prop("Cup", x, 300)], among: [rug])))
  expect layouts.map(layout => layout.left_off.size) == [0, 1]
}

fn without(take plan: Plan, things: [Piece]) -> Plan {
  for thing in things { plan.pieces.remove(thing.id) }
  plan
}

fn check_the_rest_is_unharmed(plan: Plan) {
  things = plan.pieces.all.filter(piece => piece.base is not none)
  (layout, bare) = (Layout.of(plan), Layout.of(without(plan, things)))
  expect layout.scale == bare.scale and layout.figures[..bare.figures.size] == bare.figures
  expect layout.problems == bare.problems

  // Only the label of a table that has something drawn on it may have moved.
  for i, tag in bare.tags {
    is_laid = layout.figures.any(it => it.piece.base == bare.figures[i].piece.id)
    expect layout.tags[i] == tag or (is_laid and tag is not none and layout.tags[i] is not none)
  }

  // A later thing takes nothing from an earlier one, and one that's left off leaves no trace.
  earlier = Layout.of(without(plan, things[things.size / 2..]))
  expect layout.figures.starts_with(earlier.figures)
  only_drawn = Layout.of(without(plan, layout.left_off))
  expect only_drawn.figures == layout.figures and only_drawn.tags == layout.tags
}

test "things on bases move no other piece, cost none its label and add no problem" (
  sketch: Sketch,
) {
  set_time_limit(120s)
  check_the_rest_is_unharmed(with_things(sketch.plan(), 8, sketch.seed))
}

test "nor do they on tables that have chairs round them, where many are drawn and many aren't" {
  set_time_limit(120s)
  var (drawn_count, left_count) = (0, 0)
  for seed in 0..150 {
    check_the_rest_is_unharmed(supper(seed))
    layout = Layout.of(supper(seed))
    drawn_count += layout.figures.count(figure => figure.piece.base is not none)
    left_count += layout.left_off.size
  }

  expect drawn_count > 150 and left_count > 150
}

// A thing and its label take 22 mm by 9 mm, and the gap and the table's edge add 11.6 mm each way.
test "a lone thing is drawn if a plain sum says that there's room for it" (seed: u32) {
  var rng = random.new(seed)
  (width, depth) = (rng.between(100, 300), rng.between(57, 150))

  // It's on the right, where it can shift toward the center, and its label can go on its left.
  thing =
    prop("Cup", 500 + rng.between(20, width / 2), 300 + rng.between(0, depth / 2) * Int(depth > 57))
  expect Layout.of(base_with(sized(:table, 500, 300, width, depth), [thing])).left_off.is_empty()
}

test "a thing at the back of a narrow table comes in as far as it has to, and stays behind its center" {
  (depth, y) = each((72, 332), (60, 330))
  layout = Layout.of(base_with(sized(:table, 500, 300, 283, depth), [prop("Cup", 563, y)]))
  [table, cup] = layout.figures else panic("they aren't both drawn")
  expect cup.pose.center.y < table.pose.center.y
  expect 5800 <= cup.bounds().top - table.bounds().top <= 6100
}

// The search can miss a sliver of room, which it does for about one thing in a thousand.
test "in these sets, a thing is left off only if no spot on a grid of 2 mm has room for it" {
  set_time_limit(120s)
  for seed in 0..60 {
    plan = supper(seed)
    var drawing = Drawing.of_floor(plan.on_the_floor())
    for piece in plan.pieces.all.filter(it => it.base is not none) {
      if add(edit drawing, piece) { continue }
      unmoved = Figure.of(piece, drawing.scale)
      (area, beside) = (drawing.leeway(unmoved), options_beside(unmoved, drawing.gap))
      for x in area.left..=area.right by 2000 {
        for y in area.top..=area.bottom by 2000 {
          thing = unmoved.moved_to(Point(x, y))
          expect not drawing.has_room_for(thing) or drawing.with_thing(thing, beside) is none
        }
      }
    }
  }
}
