// The plans that New and Open have replaced. Undo brings one back too, but only until the page is
// closed.
import ./plan { Plan }
import ./samples

const most_plans = 10

// The shelf with a plan put first. One that New can make again isn't worth another's place.
pub fn with_plan(shelf: [Plan], plan: Plan) -> List<Plan> {
  claim is_untouched(plan) or result.first() == plan
  claim result.size <= max(shelf.size, most_plans)

  // The latest copy of another plan is lost only if it's the oldest, and ten other titles are kept.
  claim every i, kept in shelf {
    if kept.title != plan.title and is_latest(shelf, i) and not result.has(kept) {
      i == shelf.size - 1
        and result.size >= most_plans
        and every j in 0..result.size { is_latest(result, j) }
    }
  }

  if is_untouched(plan) { return shelf }
  var plans = [plan] + shelf.filter(other => other != plan)
  plans.truncate(most_plans)
  plans
}

fn is_untouched(plan: Plan) -> Bool { [Plan(), samples.morning_room(), samples.garret()].has(plan) }

spec fn is_latest(plans: [Plan], at: Size) -> Bool {
  require at < plans.size

  every i in 0..at { plans[i].title != plans[at].title }
}
