import json
import random
import ../geometry { Point }
import ../plans { base_with, prop, sideboard, sized, ten_by_six }
import ../ruler
import ./dragging
import ./kinds { Kind }
import ./pieces { Pieces }
import ./scale { Scale }

fn move(edit pieces: Pieces, index: Size, x: Position, y: Position) -> Int? {
  pieces.update(Piece { ..pieces.all[index], x, y })
  pieces.all[index].base
}

fn places(pieces: Pieces) -> List<(Int, Int)> { pieces.all.map(piece => (piece.x, piece.y)) }

test "only a lamp, a plant or a prop stands on anything, and only on a base" {
  (upper, lower) = (each(Kind.all), each(Kind.all))
  expect (base_with(Piece(lower, 300, 300), [Piece(upper, 600, 300)]).pieces.all[1].base == 1)
    == ([Kind.lamp, :plant, :prop].has(upper)
      and [Kind.table, :round_table, :cabinet, :chair, :sofa, :bed, :fireplace].has(lower))
}

test "a base's edge is within it, however it's turned" {
  turn = each(0, 900, 1800, 2700)
  (table, round) = (
    sized(:table, 300, 300, 100, 100, turn: turn),
    sized(:round_table, 300, 300, 100, 100, turn: turn + 7),
  )
  for (x, y) in [(350, 350), (250, 350), (250, 250), (350, 300)] { expect is_within(x, y, table) }

  expect not is_within(351, 300, table) and not is_within(300, 249, table)
  expect is_within(330, 340, round) and not is_within(331, 340, round)
}

test "a thing goes on the last added of the bases that it comes into" {
  var pieces = ten_by_six([
    sized(:table, 300, 300, 200, 100), sized(:bed, 400, 300, 200, 100),
    sized(:rug, 300, 300, 500, 500), prop("Book", 100, 100),
  ]).pieces
  expect move(edit pieces, 3, 350, 300) == 2

  // It leaves the bed, and is still within the table.
  expect move(edit pieces, 3, 250, 300) == 1
  expect move(edit pieces, 3, 450, 300) == 2
  expect move(edit pieces, 3, 350, 300) == 1
  expect move(edit pieces, 3, 360, 300) == 1
}

test "a thing that leaves its base goes on the last added that it's still within, or one it enters" {
  var pieces = base_with(sized(:chair, 300, 300, 40, 40), [prop("Book", 300, 300)], among: [
    sized(:cabinet, 450, 300, 100, 100), sized(:table, 300, 300, 400, 100),
    sized(:bed, 300, 300, 400, 100),
  ]).pieces
  (x, base) = each((310, some(4)), (350, some(3)), (450, some(1)), (600, none))
  expect move(edit pieces, 4, x, 300) == base
}

test "a base that's moved under a thing doesn't pick it up" {
  var pieces = ten_by_six([Piece(:table, 300, 300), prop("Book", 600, 300)]).pieces
  _ = move(edit pieces, 0, 600, 300)
  expect pieces.all[1].base is none
}

test "things turn with their base, to the nearest centimeter" {
  var pieces =
    base_with(sized(:table, 300, 300, 200, 100, turn: 3500), [prop("Book", 350, 310)]).pieces
  pieces.update(Piece { ..pieces.all[0], turn: 200 })

  // 30° clockwise takes 50, 10 to 48.3, -16.3.
  expect (places(pieces)[1], pieces.all[1].turn) == ((348, 284), 300)
}

test "a thing that would be outside its base, or off the stage's measure, goes to the center" {
  var pieces = sideboard().pieces
  _ = move(edit pieces, 0, 55, 500)
  expect places(pieces) == [(55, 500), (105, 500), (55, 500), (55, 500)]
  _ = move(edit pieces, 0, 4951, 500)
  expect places(pieces)[1] == (4951, 500)

  // This corner is turned to 0, -70.7, which rounds to just outside.
  pieces = base_with(sized(:table, 300, 300, 100, 100), [prop("Book", 350, 250)]).pieces
  pieces.update(Piece { ..pieces.all[0], turn: 450 })
  expect (places(pieces)[1], pieces.all[1].turn, pieces.all[1].base) == ((300, 300), 450, 1)
}

test "dragging a base's corner shifts its center, and not its things" {
  var plan = sideboard()
  plan.pieces.update(dragging.dragged(plan.pieces.all[0], :corner(1, 1), Point(1000, 0), plan))
  expect places(plan.pieces) == [(350, 500), (350, 500), (240, 500), (300, 500)]
}

test "a copy of a thing is on the floor, and a copy of a base has nothing on it" {
  var pieces = sideboard().pieces
  for i in 0..2 { _ = pieces.add(copy pieces.all[i]) }
  expect base_ids(pieces) == [0, 1, 1, 1, 0, 0]
}

fn base_ids(pieces: Pieces) -> List<Int> { pieces.all.map(piece => piece.base else 0) }

test "things stay where they are when their base changes kind, and on it if it's still a base" {
  kind = each(Kind.all)
  var pieces = sideboard().pieces
  pieces.change_kind(1, kind)
  base = if kind.is_base() { some(1) } else { none }
  expect pieces.all[1..] == sideboard().pieces.all[1..].map(thing => Piece { ..thing, base })
}

test "a thing stays on its base as another kind of thing, and is otherwise on the floor" {
  kind = each(Kind.all)
  var pieces = sideboard().pieces
  pieces.change_kind(2, kind)
  expect base_ids(pieces) == [0, if kind.is_thing() { 1 } else { 0 }, 1, 1]
  expect places(pieces) == places(sideboard().pieces)
}

test "a thing in a corner that's rounded off is left there, on the floor" {
  var pieces = base_with(
    sized(:table, 300, 300, 100, 100),
    [prop("Book", 331, 340), prop("Cup", 330, 340)],
    among: [sized(:bed, 300, 300, 200, 200)],
  ).pieces
  pieces.change_kind(2, :round_table)
  expect base_ids(pieces) == [0, 0, 0, 2] and places(pieces)[2..] == [(331, 340), (330, 340)]
}

test "a change of kind puts nothing on a base" {
  var pieces =
    ten_by_six([Piece(:rug, 300, 300), prop("Book", 300, 300), Piece(:chair, 320, 300)]).pieces
  pieces.change_kind(1, :table)
  pieces.change_kind(3, :lamp)
  expect base_ids(pieces) == [0, 0, 0]
}

// The outline is measured with the ruler, in micrometers on the stage.
fn is_over(thing: Piece, base: Piece) -> Bool {
  scale = Scale { per_cm: 10_000 }
  ruler.distance(scale.true_outline(base), ruler.speck(scale.pose(thing).center)) < 2.0
}

test "after any edits, a thing's base exists and has its center, and that can be saved" (
  seed: u32,
) {
  var rng = random.new(seed), pieces = sideboard().pieces
  for _ in 0..60 {
    piece = rng.choice(pieces.all) else Piece(:table, 100, 100)
    (x, y) = (rng.below(150), rng.below(150))
    match rng.below(9) {
      0 | 1 => _ = pieces.add(Piece(rng.choice(Kind.all[5..]) else :prop, x, y))
      2 | 3 => pieces.update(Piece { ..piece, x, y })
      4 => pieces.update(Piece { ..piece, turn: rng.below(3600) })
      5 => pieces.update(Piece { ..piece, width: x + 1, depth: y + 1 })
      6 => pieces.stand(piece.id, rng.choice(pieces.all)?.id)
      7 => pieces.change_kind(piece.id, rng.choice(Kind.all) else :prop)
      else => if rng.chance(0.5) { pieces.remove(piece.id) }
    }

    for thing in pieces.all {
      base = pieces.find(thing.base else continue) else panic("its base is gone")
      expect is_over(thing, base)
    }
  }

  expect json.try_decode<Pieces>(json.encode(pieces)) == pieces
}
