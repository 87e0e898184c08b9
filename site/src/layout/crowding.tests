import ../plans { at_one_to_forty, sized }
import ../set/kinds { Kind }
import ../set/piece { Piece }
import ../set/plan { Paper, Plan }
import ../set/scale { Scale }
import ./layout { Layout }

fn gaps(pieces: [Piece]) -> List<Int> {
  scale = Scale { per_cm: 250 }
  find(pieces.map(piece => Figure.of(piece, scale)), 5000).map(found => max(found.gap, 0))
}

test "exactly a fingertip is enough" {
  table = sized(:table, 100, 100, 100, 100)
  expect gaps([table, sized(:table, 220, 100, 100, 100)]).is_empty()
  expect gaps([table, sized(:table, 219, 100, 100, 100)]) == [4750]
}

test "what's built together may touch, but furniture may not" {
  wall = sized(:wall, 300, 400, 400)
  expect gaps([wall, sized(:wall, 100, 200, 400, turn: 900)]).is_empty()
  expect gaps([wall, sized(:door, 300, 400, 90), sized(:steps, 300, 355, 90, 80)]).is_empty()
  expect gaps([wall, sized(:cabinet, 300, 375, 100, 40)]) == [250]
}

test "fixed pieces that come close without meeting are crowded" {
  expect gaps([sized(:wall, 300, 400, 400), sized(:wall, 300, 424, 400)]) == [4000]
  expect gaps([sized(:door, 300, 400, 90), sized(:window, 394, 400, 90)]) == [1000]
  expect gaps([sized(:platform, 300, 300, 400, 400), sized(:rug, 300, 300, 360, 200)]) == [4200]
}

test "a rug that only reaches a wall by being enlarged is crowded" {
  expect gaps([sized(:rug, 300, 400, 4, 4), sized(:wall, 300, 422, 200)]) == [0]
}

test "10 cm on the stage is touching and 11 cm isn't, at any scale" (paper: Paper, is_wide: Bool) {
  for (kind, reach) in [(Kind.wall, 5), (:steps, 50), (:rug, 50)] {
    for apart in [10, 11] {
      pair = [sized(:wall, 300, 400, 400), sized(kind, 300, 395 - apart - reach, 100, 2 * reach)]
      plan = Plan { ..at_one_to_forty(pair), paper, stage_width: if is_wide { 5000 } else { 1480 } }
      expect Layout.of(Plan { ..plan, gap: 10 }).problems.any(it => it is :crowded(_))
        == (apart == 11)
    }
  }
}

test "each pair of kinds may touch just if README.md says so" {
  boundaries: List<Kind> = [:wall, :curtain, :edge, :rug, :platform]
  fixed = boundaries + [:door, :window, :fireplace, :steps]
  for a in Kind.all {
    for b in Kind.all {
      may_touch = (boundaries.has(a) and fixed.has(b))
        or (fixed.has(a) and boundaries.has(b))
        or (a, b) is (:door, :steps) | (:steps, :door)
      expect gaps([sized(a, 300, 300, 100, 100), sized(b, 400, 300, 100, 100)]).is_empty()
        == may_touch
    }
  }
}
