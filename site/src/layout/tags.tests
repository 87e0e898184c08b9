import ../set/piece { Piece }
import ./frame { Scale }
import ./helpers { sized }

// At 1:40, where the point 400, 400 of the stage is at 0, 0.
fn tags_for(pieces: [Piece], room: Int = 100_000) -> List<Tag?> {
  scale = Scale { per_cm: 250, origin: Point(-100_000, 100_000) }
  field = box_around(Point(0, 0), Point(room, room))
  place(pieces.map(piece => Figure.of(piece, scale)), field, 5000)
}

fn chair(x: Int, y: Int) -> Piece { sized(:chair, x, y, 40, 40) }

test "a label goes inside a table that has 3 mm to spare all round it" {
  expect tags_for([sized(:table, 400, 400, 71, 57)])[0]?.box.center() == Point(0, 0)
  expect tags_for([sized(:table, 400, 400, 70, 57)])[0]?.box.center() != Point(0, 0)
}

test "a label goes 3 mm above a small piece, or beside it if that's taken" {
  expect tags_for([chair(400, 400)])[0]
    == Tag { box: Rect { left: -5000, top: -14_510, right: 5000, bottom: -8010 } }
  expect tags_for([chair(400, 400), chair(400, 460)])[0]?.box.left == 8010
}

test "a piece that's hemmed in gets a leader, through a gap between its neighbors" {
  neighbors = [chair(340, 340), chair(460, 340), chair(340, 460), chair(460, 460)].map(
    piece => Piece { ..piece, width: 60, depth: 60 }
  )
  tag = tags_for([chair(400, 400)] + neighbors)[0] else panic("there's no tag")
  expect tag.leader?.corners[0] == Point(0, -5000)
  expect tag.box.bottom <= -24_000
}

expect tags_for([chair(400, 400)], room: 12_000)[0] is none
