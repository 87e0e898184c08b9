import ../plans { at_one_to_forty, sized }

fn scale_of(plan: Plan) -> Scale { fitting_scale(plan, Frame.of(plan).field) }

test "the stage is as large as fits, and in the middle of the sheet" {
  plan = at_one_to_forty([])
  expect scale_of(plan) == Scale { per_cm: 250, origin: Point(25_000, 248_500) }
  expect scale_of(plan).ratio() == 40

  // That leaves 160 mm for 14.8 m.
  expect scale_of(Plan { ..plan, paper: :a4, is_landscape: false }).ratio() == 93
}

test "the scale makes room for a piece that hangs over the stage's edge" {
  expect scale_of(at_one_to_forty([sized(:platform, 0, 400, 740, 200)])).ratio() == 50
}
