import random

test "the shelf has the last ten plans, once each, and no untouched sample" {
  plans = List.filled_by(11, i => Plan { ..Plan(), title: "Act {i}" })
  var shelf = List<Plan>()
  for plan in plans + [Plan(), samples.morning_room(), samples.garret(), plans[5]] {
    shelf = with_plan(shelf, plan)
  }

  expect shelf == [5, 10, 9, 8, 7, 6, 4, 3, 2, 1].map(i => plans[i])
}

test "after any switches, the shelf has the latest copy of each of the last ten titles" (
  seed: u32,
) {
  var rng = random.new(seed), shelf = List<Plan>(), latest = List<Plan>()
  title_count = rng.between(1, 14)
  for count in 1..=40 {
    plan = Plan { ..Plan(), title: "Act {rng.below(title_count)}", stage_width: 100 + count }
    shelf = with_plan(shelf, plan)
    latest = [plan] + latest.filter(it => it.title != plan.title)
    latest.truncate(10)
    expect shelf.size == min(count, 10) and latest.all(it => shelf.has(it))
  }
}

test "the one that goes is the oldest whose title a newer one has, even if that's the new one" {
  plans = List.filled_by(10, i => Plan { ..Plan(), title: "Act {i % 8}", stage_width: 100 + i })
  other = Plan { ..Plan(), title: "Other" }
  expect with_plan(plans, other) == [other] + plans[..9]

  distinct = plans[..8] + [other, Plan { ..other, title: "Oldest" }]
  again = Plan { ..plans[3], gap: 7 }
  expect with_plan(distinct, again) == [again] + distinct[..3] + distinct[4..]
}
