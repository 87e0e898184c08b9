import ../geometry { Point, Shape }
import ../plans { sized }
import ../random_plans { throng }
import ../ruler
import ../set/piece { Piece }
import ../set/scale { Scale }
import ./layout { Layout }

// At 1:40, where the point 400, 400 of the stage is at 0, 0.
fn tags_for(pieces: [Piece], room: Int = 100_000) -> List<Tag?> {
  scale = Scale { per_cm: 250, origin: Point(-100_000, 100_000) }
  field = Rect { left: -room, top: -room, right: room, bottom: room }
  place(pieces.map(piece => Figure.of(piece, scale)), field, 5000)
}

fn chair(x: Int, y: Int) -> Piece { sized(:chair, x, y, 40, 40) }

test "a label goes inside a table that has 3 mm to spare all round it" {
  expect tags_for([sized(:table, 400, 400, 71, 57)])[0]?.box.center() == Point(0, 0)
  expect tags_for([sized(:table, 400, 400, 70, 57)])[0]?.box.center() != Point(0, 0)
}

test "a label goes 3 mm above a small piece, or beside it if that's taken" {
  expect tags_for([chair(400, 400)])[0]
    == Tag { box: Rect { left: -5000, top: -14_510, right: 5000, bottom: -8010 } }
  expect tags_for([chair(400, 400), chair(400, 460)])[0]?.box.left == 8010
}

test "a piece that's hemmed in gets a leader, through a gap between its neighbors" {
  neighbors = [chair(340, 340), chair(460, 340), chair(340, 460), chair(460, 460)].map(
    piece => Piece { ..piece, width: 60, depth: 60 }
  )
  tag = tags_for([chair(400, 400)] + neighbors)[0] else panic("there's no tag")
  expect tag.leader?.corners[0] == Point(0, -5000)
  expect tag.box.bottom <= -24_000
}

expect tags_for([chair(400, 400)], room: 12_000)[0] is none

// Whether a place is this far from everything but its own piece, by the ruler. `slack` allows for
// rounding, one way or the other.
fn is_free(tag: Tag, owner: Size, layout: Layout, for_leader: Int, slack: Int) -> Bool {
  var pieces = List<Shape>(), labels = List<Shape>(), lines = List<Shape>()
  for i, figure in layout.figures {
    if i == owner { continue }
    pieces.append(figure.parts())
    other = layout.tags[i] else continue
    labels.push(other.box.shape())
    if other.leader is some(line) { lines.push(line) }
  }

  (box, gap, own) = (tag.box.shape(), max(layout.plan.gap * 1000, 5000), layout.figures[owner])
  if tag.leader is some(line) {
    if not is_far(line, pieces + lines, for_leader + slack) { return false }
    if not is_far(line, labels, gap + slack) { return false }
  }

  layout.frame.field.holds(tag.box)
    and is_far(box, pieces + lines, gap + slack)
    and not labels.any(label => tag.box.is_within(max(gap, 6000), label.bounds()))
    and (own.piece.kind.role != :zone or is_far(box, own.parts(), 3000 + slack))
}

fn is_far(shape: Shape, others: [Shape], distance: Int) -> Bool {
  ruler.least_distance([shape], others, distance) >= F64(distance)
}

test "a leader is tight only if no place has room, and a label is left off only if none is free" {
  set_time_limit(120s)
  for seed in 0..300 {
    layout = Layout.of(throng(seed))
    gap = layout.plan.gap * 1000
    for owner, placed in layout.tags {
      if placed is some(tag) and is_free(tag, owner, layout, gap, -1) { continue }
      if placed is some(tag) { expect is_free(tag, owner, layout, 2000, -1) }
      needed = if placed is none { 2000 } else { gap }
      choices = candidates(layout.figures[owner], gap)
      expect not choices.any(choice => is_free(choice, owner, layout, needed, 1))
    }
  }
}

test "giving leaders their room never costs a label its place" {
  set_time_limit(120s)
  for seed in 0..300 {
    layout = Layout.of(throng(seed))
    var tight = Search(layout.figures, layout.frame.field, layout.plan.gap * 1000)
    tight.fill(2000)
    for i, placed in tight.tags { expect placed is none or layout.tags[i] is not none }
  }
}

// In these, a later label would take the only place where an earlier one's leader has room.
test "a leader takes a place with room when it's its turn to choose" {
  expect Layout.of(throng(each(28, 56, 2461))).problems.is_empty()
}
