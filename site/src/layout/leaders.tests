// What the describer is told about each leader, against what the ruler finds.
import ../geometry { Point }
import ../plans { bar_and_stools, sized }
import ../random_plans { Sketch, throng }
import ../ruler
import ../set/plan { Plan }
import ../set/scale { Scale }
import ./layout { Layout }
import ./report

// How far the leader is from each other piece and leader, with what a problem would call that.
fn surroundings(leader: Shape, owner: Size, layout: Layout) -> List<(F64, Text)> {
  var found = List<(F64, Text)>()
  for i, figure in layout.figures {
    if i == owner { continue }
    found.push((ruler.least_distance([leader], figure.parts(), 20_000), figure.piece.name))
    line = layout.tags[i]?.leader else continue
    found.push((ruler.distance(leader, line), "the line to the label of {figure.piece.name}"))
  }

  found
}

// Returns how many leaders are listed. The layout measures to the nearest micrometer.
fn check_leaders(plan: Plan) -> Int {
  layout = Layout.of(plan)
  told = layout.problems.map(problem => report.explain(problem, layout))
  for owner, figure in layout.figures {
    start = "The line to the label of {figure.piece.name} passes only "
    about_it = told.filter(sentence => sentence.starts_with(start))
    around = layout.tags[owner]?.leader.map(line => surroundings(line, owner, layout)) else []
    least = around.map(it => it.0.round()).min() else F64.infinity()
    if least >= F64(plan.gap * 1000) {
      expect about_it.is_empty()
      continue
    }

    distance = ((least / 100.0).floor() / 10.0).to_fixed(1)
    nearest = around.filter(it => it.0.round() == least)
    expect about_it.size == 1
    expect nearest.any(it => about_it[0] == "{start}{distance} mm from {it.1}.")
  }

  told.count(sentence => sentence.starts_with("The line"))
}

test "a leader is listed just if it's nearer than the gap to a piece or a leader" (sketch: Sketch) {
  set_time_limit(120s)
  _ = check_leaders(sketch.plan())
}

test "in a throng, each tight leader is listed once, with what it comes nearest to" {
  set_time_limit(120s)
  expect List.filled_by(300, seed => check_leaders(throng(seed))).sum() > 50
}

// A leader that runs straight down, `x` micrometers from the left.
fn upright(x: Int) -> Shape { Shape.line(Point(x, -20_000), Point(x, 20_000), 400) }

// What's said of the leader at 0, whose own piece comes first. Each other piece is a 10 mm square
// whose center is so many millimeters from the left, and may have a leader.
fn squeezed_by(others: [(Int, Shape?)]) -> (Neighbor, Int)? {
  all: List<(Int, Shape?)> = [(0, upright(0))] + others
  scale = Scale { per_cm: 1000, origin: Point(-100_000, 0) }
  figures = all.map(it => Figure.of(sized(:prop, 100 + it.0, 0, 10, 10), scale))
  placed: List<Tag?> = all.map(it => some(Tag { box: figures[0].bounds(), leader: it.1 }))
  tightness(upright(0), 0, figures, placed, 5000).map(tight => (tight.nearest, tight.gap))
}

test "the nearest is named, and on a tie a piece before a leader, and then the earlier one" {
  expect squeezed_by([(9, none), (-8, none)]) == (:piece(2), 2800)
  expect squeezed_by([(9, none), (-9, none)]) == (:piece(1), 3800)
  expect squeezed_by([(90, upright(4200)), (-9, none)]) == (:piece(2), 3800)
  expect squeezed_by([(90, upright(4199)), (-9, none)]) == (:leader(1), 3799)
  expect squeezed_by([(90, upright(4200)), (-90, upright(-4200))]) == (:leader(1), 3800)
}

test "a leader that has just the gap has room" {
  expect squeezed_by([(90, upright(5400))]) is none
  expect squeezed_by([(90, upright(5399))]) == (:leader(1), 4999)
}

test "a leader that's nearest to another leader names that one's piece" {
  tight = TightLeader { owner: 4, nearest: :leader(3), gap: 4999 }
  expect report.explain(:tight_leader(tight), Layout.of(bar_and_stools()))
    == "The line to the label of Stool 4 passes only 4.9 mm from the line to the label of Stool 3."
}
