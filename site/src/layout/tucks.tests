// Furniture that's tucked under a larger piece is drawn at its own side of it, or else is listed.
// The side is worked out here from the stage's own measurements.
import random
import ../geometry { Point }
import ../plans { point_on, sized, ten_by_six }
import ../random_plans { Sketch, pushed_in }
import ../set/piece { Piece, Position, Turn }
import ../set/scale { Scale }
import ./layout { Layout }
import ./report { verdict }

// How far a point of the paper is from a figure's center, toward an angle in degrees. That runs
// clockwise from the figure's own right, so its front is at 90°.
fn toward(degrees: F64, figure: Figure, x: Int, y: Int) -> F64 {
  angle = (degrees + F64(figure.piece.turn) / 10.0).to_radians()
  F64(x - figure.pose.center.x) * angle.cos() + F64(y - figure.pose.center.y) * angle.sin()
}

// The least and the most that any of `figure` lies toward an angle of `host`.
fn span(degrees: F64, host: Figure, figure: Figure) -> (F64, F64) {
  outline = figure.outline()
  reaches = outline.corners.map(it => toward(degrees, host, it.x, it.y)).sorted()
  (reaches[0] - F64(outline.radius), reaches[reaches.size - 1] + F64(outline.radius))
}

fn is_beyond(degrees: F64, host: Figure, guest: Figure) -> Bool {
  span(degrees, host, guest).0 >= span(degrees, host, host).1
}

fn is_listed(layout: Layout, a: Size, b: Size) -> Bool {
  layout.problems.any(
    it => it is :crowded(pair) and (pair.first, pair.second) == (min(a, b), max(a, b))
  )
}

// A center that's right on the middle line can measure a hair over it.
fn is_at_side(degrees: F64, layout: Layout, host_at: Size, guest_at: Size) -> Bool {
  (host, guest) = (layout.figures[host_at], layout.figures[guest_at])
  toward(degrees, host, guest.pose.center.x, guest.pose.center.y) > -0.01
    and (is_beyond(degrees, host, guest) or is_listed(layout, host_at, guest_at))
}

const front = 90.0
const back = 270.0

fn chair(x: Position, y: Position, turn: Turn) -> Piece { Piece { ..Piece(:chair, x, y), turn } }

test "a chair that's pushed in at a slanted table stays on the audience's side of it" {
  table = sized(:table, 500, 300, 200, 60, turn: 300)
  expect is_at_side(front, Layout.of(ten_by_six([table, chair(460, 305, 2100)])), 0, 1)

  layout = Layout.of(ten_by_six([table, chair(460, 295, 2100)]))
  expect is_beyond(front, layout.figures[0], layout.figures[1])
  expect verdict(layout) == "Everything has room"
}

test "four chairs at a table that's turned 15° are drawn two on each side" {
  layout = Layout.of(ten_by_six([
    sized(:table, 500, 300, 140, 80, turn: 150),
    chair(458, 280, 1950),
    chair(526, 262, 1950),
    chair(474, 338, 150),
    chair(542, 320, 150),
  ]))
  for i, side in [front, front, back, back] {
    expect is_beyond(side, layout.figures[0], layout.figures[i + 1])
  }

  expect verdict(layout) == "Everything has room"
}

test "four chairs that have no room at their sides are listed, and don't hold up the rest" {
  dining: List<Piece> = [
    sized(:table, 500, 300, 140, 80, turn: 450),
    chair(454, 304, 2250),
    chair(504, 254, 2250),
    chair(496, 346, 450),
    chair(546, 296, 450),
  ]
  far: List<Piece> = [Piece(:table, 150, 500), Piece(:chair, 245, 500)]
  has_far_pair = each(false, true)
  layout = Layout.of(ten_by_six(if has_far_pair { dining + far } else { dining }))
  for i, side in [front, front, back, back] { expect is_at_side(side, layout, 0, i + 1) }
  expect [1, 2, 3, 4].any(i => is_listed(layout, 0, i))
  if has_far_pair {
    expect layout.figures[5..].map(it => it.shift())
      == Layout.of(ten_by_six(far)).figures.map(it => it.shift())
    expect not is_listed(layout, 5, 6)
  }
}

// The angles in which the host's nearest edges face, if the guest's center is inside it.
fn nearest_edges(host: Piece, guest: Piece) -> List<F64> {
  angle = (F64(host.turn) / 10.0).to_radians()
  (right, forward) = (F64(guest.x - host.x), F64(host.y - guest.y))
  (x, y) =
    (right * angle.cos() + forward * angle.sin(), forward * angle.cos() - right * angle.sin())
  (half_width, half_depth) = (F64(host.width) / 2.0, F64(host.depth) / 2.0)
  var edges: List<(F64, F64)> = [
    (0.0, half_width - x),
    (front, half_depth - y),
    (180.0, half_width + x),
    (back, half_depth + y),
  ]

  // The tangents of its two curved ends.
  radius = min(half_width, half_depth)
  for end in if host.kind.is_round { [-1.0, 1.0] } else { [] } {
    (center_x, center_y) = (end * (half_width - radius), end * (half_depth - radius))
    (from_x, from_y) = (x - center_x, y - center_y)
    if from_x * center_x + from_y * center_y >= 0.0 {
      edges.push((from_y.atan2(from_x).to_degrees(), radius - from_x.hypot(from_y)))
    }
  }

  least = edges.map(it => it.1).min() else panic("it has edges")
  edges.filter(it => least > 0.000_01 and it.1 < least + 0.000_01).map(it => it.0)
}

// Returns how many pieces are tucked under others.
fn check_tucks(layout: Layout) -> Int {
  floor = layout.figures.filter(it => it.piece.base is none).map(it => it.piece)
  var count = 0
  for i, host in floor {
    for j, guest in floor {
      if host.kind.role != :furniture or guest.kind.role != :furniture { continue }
      edges = nearest_edges(host, guest)
      if guest.width * guest.depth < host.width * host.depth and not edges.is_empty() {
        expect edges.any(edge => is_at_side(edge, layout, i, j))
        count += 1
      }
    }
  }

  count
}

test "in any set, a tucked piece is drawn at its own side, or is listed" (sketch: Sketch) {
  set_time_limit(120s)
  _ = check_tucks(Layout.of(sketch.plan()))
}

test "chairs that are pushed in all round a table are each drawn at their own side, or listed" {
  set_time_limit(120s)
  var count = 0
  for seed in 0..400 { count += check_tucks(Layout.of(pushed_in(seed))) }
  expect count > 800
}

test "a table and a chair in a far corner are parted, however the pushed-in chairs fare" {
  set_time_limit(120s)
  for seed in 0..200 {
    var plan = pushed_in(seed)
    first = plan.pieces.all.size
    for piece in [Piece(:table, 90, 560), Piece(:chair, 185, 560)] { _ = plan.pieces.add(piece) }
    expect not is_listed(Layout.of(plan), first, first + 1)
  }
}

// Giving up would keep the rule too. Here each chair has room 17 mm straight out from its edge.
test "a chair at each long side of a table gets room, whichever way the table is turned" {
  turn = each(0..72) * 50
  table = sized(:table, 500, 300, 140, 80, turn: turn)
  chairs = [30, -30].map(out => point_on(table, 0, out)).map(((x, y)) => chair(x, y, turn))
  layout = Layout.of(ten_by_six([table] + chairs))
  expect check_tucks(layout) == 2 and verdict(layout) == "Everything has room"
}

test "the quick form of the rule allows just the moves that the plain one does" {
  var rng = random.new(1), answers = Set<Bool>()
  for seed in 0..100 {
    figures = pushed_in(seed).pieces.all.map(piece => Figure.of(piece, Scale { per_cm: 250 }))
    for tuck in find(figures) {
      (a, b) = (figures[tuck.first], figures[tuck.second])
      for _ in 0..20 {
        step = Point(rng.between(-40_000, 40_000), rng.between(-40_000, 40_000))
        moved = a.moved_to(a.home.plus(step))
        is_allowed = tuck.allows(moved.pose.center.minus(b.home), figures, 5000)
        expect is_allowed == not has_strayed(moved, b, 5000)
        answers.add(is_allowed)
      }
    }
  }

  expect answers.size == 2
}

test "a chair at a round table is drawn beyond the tangent, and one in a corner beyond either edge" {
  round = Layout.of(ten_by_six([sized(:round_table, 500, 300, 200, 100), chair(574, 282, 0)]))
  expect is_beyond(18.0.atan2(24.0).to_degrees(), round.figures[0], round.figures[1])

  // The doors hold the table and the chair from going forward or back.
  doors: List<Piece> = [Piece(:door, 50, 300), Piece(:door, 50, 270)]
  corner = Layout.of(ten_by_six([Piece(:table, 500, 300), chair(560, 270, 0)] + doors))
  expect is_beyond(0.0, corner.figures[0], corner.figures[1]) and not is_listed(corner, 0, 1)
}
