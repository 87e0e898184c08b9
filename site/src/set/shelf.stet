// The plans that New and Open have replaced. Undo brings one back too, but only until the page is
// closed.
import ./plan { Plan }
import ./samples

const most_plans = 10

// The shelf with a plan put first. One that New can make again isn't worth another's place.
pub fn with_plan(shelf: [Plan], plan: Plan) -> List<Plan> {
  claim is_untouched(plan) or result.first() == plan
  claim result.size <= max(shelf.size, most_plans)

  // The latest copy of another plan is lost only if it's the oldest, and ten other titles are kept.
  claim every i, kept in shelf {
    if kept.title != plan.title and is_latest(shelf, i) and not result.has(kept) {
      i == shelf.size - 1
        and result.size >= most_plans
        and every j in 0..result.size { is_latest(result, j) }
    }
  }

  if is_untouched(plan) { return shelf }
  var plans = [plan] + shelf
  if shelf.find(plan) is some(at) {
    _ = plans.remove(at + 1)
  } else if plans.size > most_plans {
    _ = plans.remove(least_missed(plans))
  }

  plans
}

// The oldest whose title a newer one also has, or else the oldest of all.
fn least_missed(plans: [Plan]) -> Size {
  require not plans.is_empty()
  claim result < plans.size
  claim every i in result + 1..plans.size { is_latest(plans, i) }
  claim if is_latest(plans, result) {
    result == plans.size - 1 and every i in 0..plans.size { is_latest(plans, i) }
  }

  for i in reverse 0..plans.size {
    if plans[..i].any(newer => newer.title == plans[i].title) { return i }
  }

  plans.size - 1
}

pub fn is_untouched(plan: Plan) -> Bool {
  [Plan(), samples.morning_room(), samples.garret()].has(plan)
}

spec fn is_latest(plans: [Plan], at: Size) -> Bool {
  require at < plans.size

  every i in 0..at { plans[i].title != plans[at].title }
}
