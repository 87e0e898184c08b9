// What the describer is told about each leader, against what the ruler finds.
import ../geometry { Shape }
import ../ruler
import ../set/plan { Plan }
import ./helpers { Sketch, throng }
import ./layout { Layout }
import ./report

// How far the leader is from each other piece and leader, with what a problem would call that.
fn surroundings(leader: Shape, owner: Size, layout: Layout) -> List<(F64, Text)> {
  var found = List<(F64, Text)>()
  for i, figure in layout.figures {
    if i == owner { continue }
    found.push((ruler.least_distance([leader], figure.parts(), 20_000), figure.piece.name))
    line = layout.tags[i]?.leader else continue
    found.push((ruler.distance(leader, line), "the line to the label of {figure.piece.name}"))
  }

  found
}

// Returns how many leaders are listed. The layout measures to the nearest micrometer.
fn check_leaders(plan: Plan) -> Int {
  layout = Layout.of(plan)
  told = layout.problems.map(problem => report.explain(problem, layout))
  for owner, figure in layout.figures {
    start = "The line to the label of {figure.piece.name} passes only "
    about_it = told.filter(sentence => sentence.starts_with(start))
    around = layout.tags[owner]?.leader.map(line => surroundings(line, owner, layout)) else []
    least = around.map(it => it.0.round()).min() else F64.infinity()
    if least >= F64(plan.gap * 1000) {
      expect about_it.is_empty()
      continue
    }

    distance = ((least / 100.0).floor() / 10.0).to_fixed(1)
    nearest = around.filter(it => it.0.round() == least)
    expect about_it.size == 1
    expect nearest.any(it => about_it[0] == "{start}{distance} mm from {it.1}.")
  }

  told.count(sentence => sentence.starts_with("The line"))
}

test "a leader is listed just if it's nearer than the gap to a piece or a leader" (sketch: Sketch) {
  set_time_limit(120s)
  _ = check_leaders(sketch.plan())
}

test "in a throng, each tight leader is listed once, with what it comes nearest to" {
  set_time_limit(120s)
  expect List.filled_by(300, seed => check_leaders(throng(seed))).sum() > 50
}
