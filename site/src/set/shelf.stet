// The plans that New and Open have replaced. Undo brings one back too, but only until the page is
// closed.
import ./plan { Plan }
import ./samples

const most_plans = 10

// The shelf with a plan put first. One that New can make again isn't worth another's place.
pub fn with_plan(shelf: [Plan], plan: Plan) -> List<Plan> {
  if [Plan(), samples.morning_room(), samples.garret()].has(plan) { return shelf }
  var plans = [plan] + shelf.filter(other => other != plan)
  plans.truncate(most_plans)
  plans
}

test "the shelf has the last ten plans, once each, and no untouched sample" {
  plans = List.filled_by(11, i => Plan { ..Plan(), title: "Act {i}" })
  var shelf = List<Plan>()
  for plan in plans + [Plan(), samples.morning_room(), samples.garret(), plans[5]] {
    shelf = with_plan(shelf, plan)
  }

  expect shelf == [5, 10, 9, 8, 7, 6, 4, 3, 2, 1].map(i => plans[i])
}
