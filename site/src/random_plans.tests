// Generated plans, for any test. Each is the same for the same seed.
import random { Rng }
import ./plans { at_one_to_forty, point_on, sized, ten_by_six }
import ./set/kinds { Kind }
import ./set/labels { Label }
import ./set/piece { Piece, Turn, longest }
import ./set/pieces { most_pieces }
import ./set/plan { Gap, Paper, Plan }

pub data Doodle { kind: Kind, x: u8, y: u8, width: u8, depth: u8, turn: Turn }

// Any set. The doodles are close enough to get in each other's way, and they shrink well when a
// test fails. Generated lists are short and their numbers small, so the seed picks the stage and
// the rest of the pieces.
pub data Sketch { doodles: List<Doodle>, seed: u32, paper: Paper, is_landscape: Bool, gap: Gap }
  where doodles.size <= 12

pub fn Sketch.plan(self) -> Plan {
  var plan = Plan { ..Plan(), paper: @paper, is_landscape: @is_landscape, gap: @gap }
  for it in @doodles {
    (width, depth) = (Int(it.width) + 1, Int(it.depth) + 1)
    _ = plan.pieces.add(sized(it.kind, Int(it.x) * 3, Int(it.y) * 2, width, depth, turn: it.turn))
  }

  // Generated seeds repeat, so the rest of the sketch is stirred in.
  var rng = random.stream(@seed, @gap + 11 * Int(@paper) + 55 * @doodles.sum(it => 1 + it.turn))
  if rng.chance(0.25) { return plan }
  count = if rng.chance(0.08) { rng.between(25, most_pieces) } else { rng.between(2, 24) }
  filled(plan, count, edit rng)
}

// A plan with this many pieces.
pub fn set_of(count: Int, seed: Int, paper: Paper) -> Plan {
  var rng = random.new(seed)
  filled(Plan { ..Plan(), paper }, count, edit rng)
}

fn filled(take plan: Plan, count: Int, edit rng: Rng) -> Plan {
  sides = [100, 400, 900, 1500, longest, rng.between(100, longest), rng.between(500, 2000)]
  (plan.stage_width, plan.stage_depth) = (one_of(sides, edit rng), one_of(sides, edit rng))
  while plan.pieces.all.size < count { _ = plan.pieces.add(another_piece(plan, edit rng)) }

  for piece in copy plan.pieces.all {
    letters = List.filled_by(3, _ => "{Char(u8(rng.between(97, 122)))}").join("")
    label = Label.of(letters) else panic("that's three letters")
    if rng.chance(0.4) and plan.pieces.all.all(other => other.label != label) {
      plan.pieces.update(Piece { ..piece, label, is_label_chosen: true })
    }
  }

  plan
}

// A set is built by lining pieces up, so some go on an earlier one, or against it, or level with
// it.
fn another_piece(plan: Plan, edit rng: Rng) -> Piece {
  kind = one_of(Kind.all, edit rng)
  usual = Piece(kind, rng.between(0, plan.stage_width), rng.between(0, plan.stage_depth))
  piece = Piece {
    ..usual,
    width: one_of([usual.width, usual.width, rng.between(1, 2 * usual.width)], edit rng),
    depth: one_of([usual.depth, usual.depth, rng.between(1, 2 * usual.depth)], edit rng),
    turn: one_of([0, 900 * rng.below(4), rng.below(3600)], edit rng),
  }

  other = rng.choice(plan.pieces.all.filter(it => it.is_movable() == piece.is_movable()))
    else return piece
  beside = other.y + (other.depth + piece.depth) / 2 + rng.between(-15, 30)
  match rng.below(8) {
    0 => Piece { ..piece, x: other.x, y: other.y, turn: other.turn }
    1 => Piece { ..piece, x: other.x, y: other.y, turn: other.turn, width: other.width }
    2 | 3 => Piece { ..piece, x: other.x, y: beside.clamp(0, longest), turn: other.turn }
    4 => Piece { ..piece, y: (other.y + rng.between(-1, 1)).clamp(0, longest) }
    else => piece
  }
}

// A slanted piece of one of these kinds, with furniture close against its sides. Some of that is in
// line with a distant door, so that it can't take the shortest way clear.
pub fn huddle(kinds: [Kind], seed: Int) -> Plan {
  var rng = random.new(seed)
  var plan = Plan { ..at_one_to_forty([]), paper: one_of(Paper.all, edit rng) }
  (width, depth) = (rng.between(20, 500), one_of([rng.between(10, 60), 200], edit rng))
  middle = sized(one_of(kinds, edit rng), 700, 400, width, depth, turn: rng.below(3600))
  _ = plan.pieces.add(middle)

  for _ in 0..rng.between(1, 4) {
    out = depth / 2 + one_of([rng.between(-3, 3), rng.between(0, 40)], edit rng)
    (x, y) = point_on(middle, rng.between(-width / 2, width / 2), one_of([out, -out], edit rng))
    kind = one_of([Kind.prop, :lamp, :chair], edit rng)
    _ = plan.pieces.add(sized(kind, x, y, rng.between(2, 45), rng.between(2, 45)))
    match rng.below(3) {
      0 => _ = plan.pieces.add(Piece(:door, x, 800))
      1 => _ = plan.pieces.add(Piece(:door, 100, y))
      else => {}
    }
  }

  plan
}

// A table at any angle with chairs pushed in all round it, many of them so far that their centers
// are under it. Some are held in line by a distant door.
pub fn pushed_in(seed: Int) -> Plan {
  var rng = random.new(seed)
  var plan = Plan { ..ten_by_six([]), paper: one_of(Paper.all, edit rng), gap: rng.between(3, 7) }
  (width, depth) = (rng.between(60, 300), rng.between(50, 140))
  turn = one_of([900 * rng.below(4), 150 * rng.below(24), rng.below(3600)], edit rng)
  table = sized(one_of([Kind.table, :round_table], edit rng), 500, 300, width, depth, turn: turn)
  var pieces: List<Piece> = [table]
  for _ in 0..rng.between(1, 6) {
    (inset, side) = (rng.between(-5, 30), one_of([1, -1], edit rng))
    (across, out) = if rng.chance(0.8) {
      (rng.between(-width, width) / 2, side * (depth / 2 - inset))
    } else {
      (side * (width / 2 - inset), rng.between(-depth, depth) / 2)
    }

    (x, y) = point_on(table, across, out)
    pieces.push(Piece { ..Piece(one_of([Kind.chair, :chair, :lamp], edit rng), x, y), turn })
    if rng.chance(0.1) {
      pieces.push(one_of([Piece(:door, x, 600), Piece(:door, 50, y)], edit rng))
    }
  }

  rng.shuffle(edit pieces)
  for piece in pieces { _ = plan.pieces.add(piece) }
  plan
}

// Small pieces that are so close together on A4 that many of their labels need leaders.
pub fn throng(seed: Int) -> Plan {
  var rng = random.new(seed)
  var plan = Plan { ..Plan(), stage_width: 1200, stage_depth: 700, paper: :a4 }
  plan.gap = rng.between(3, 10)
  for _ in 0..rng.between(5, 16) {
    kind = one_of([Kind.chair, :chair, :prop, :lamp, :lamp, :wall, :rug], edit rng)
    (x, y) = (rng.between(400, 800), rng.between(200, 500))
    _ = plan.pieces.add(sized(kind, x, y, 35, 35, turn: one_of([0, rng.below(3600)], edit rng)))
  }

  plan
}

// Tables with chairs round them and a few other pieces, and then things on some of those.
pub fn supper(seed: Int) -> Plan {
  var rng = random.new(seed)
  var plan = Plan {
    ..ten_by_six([]),
    paper: one_of(Paper.all, edit rng),
    gap: one_of([3, 5, 5, rng.between(3, 10)], edit rng),
  }

  for _ in 0..rng.between(1, 3) {
    (width, depth) = (rng.between(80, 400), rng.between(60, 250))
    table = sized(
      one_of([Kind.table, :round_table], edit rng),
      rng.between(100, 900),
      rng.between(100, 500),
      width,
      depth,
      turn: one_of([0, 900, rng.below(3600)], edit rng),
    )
    _ = plan.pieces.add(table)
    for _ in 0..rng.below(9) {
      (x, y) = (rng.between(-width, width) / 2, rng.between(-depth, depth) / 2)
      (across, out) = one_of(
        [(x, depth / 2 + 20), (x, -depth / 2 - 20), (width / 2 + 20, y), (-width / 2 - 20, y)],
        edit rng,
      )
      (left, front) = point_on(table, across, out)
      _ = plan.pieces.add(Piece(:chair, left, front))
    }
  }

  for _ in 0..rng.below(5) { _ = plan.pieces.add(another_piece(plan, edit rng)) }
  with_things(plan, rng.between(1, 12), seed)
}

// The plan with up to this many things on its bases, and mostly on its tables.
pub fn with_things(take plan: Plan, count: Int, seed: Int) -> Plan {
  var rng = random.stream(seed, 1)
  bases = plan.pieces.all.filter(it => it.kind.is_base())
  tables = bases.filter(it => it.kind is :table | :round_table)
  for _ in 0..min(count, most_pieces - plan.pieces.all.size) {
    base =
      rng.choice(if rng.chance(0.8) and not tables.is_empty() { tables } else { bases }) else break
    across = one_of([0, 1, 1], edit rng) * rng.between(-base.width, base.width) / 2
    out = one_of([0, 1, 1], edit rng) * rng.between(-base.depth, base.depth) / 2
    (x, y) = point_on(base, across, out)
    width = one_of([15, rng.between(1, 40), rng.between(1, 120)], edit rng)
    depth = one_of([width, width, rng.between(1, 40)], edit rng)
    turn = one_of([0, rng.below(3600)], edit rng)
    id = plan.pieces.add(
      sized(one_of([Kind.prop, :lamp, :plant], edit rng), x, y, width, depth, turn: turn)
    )
    plan.pieces.stand(id, base.id)
  }

  plan
}

fn one_of<T: Copy>(choices: [T], edit rng: Rng) -> T { choices[rng.below(choices.size)] }

test "the generated sets have small and large stages, many pieces, and labels of three letters" {
  plans = List.filled_by(200, seed => {
    Sketch { doodles: [], seed: u32(seed), paper: :a3, is_landscape: true, gap: 5 }.plan()
  })

  expect plans.any(plan => plan.pieces.all.size > 60)
  for side in [100, 900, 5000] { expect plans.any(plan => plan.stage_depth == side) }
  expect plans.any(plan => plan.pieces.all.any(piece => piece.label.size == 3))
  expect set_of(80, 1, :a4).pieces.all.size == 80
}
