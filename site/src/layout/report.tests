import ../plans { at_one_to_forty, bar_and_stools, sized, strongroom }
import ../ruler
import ../set/plan { Plan }

fn explained(pieces: [Piece]) -> List<Text> {
  layout = Layout.of(at_one_to_forty(pieces))
  layout.problems.map(problem => explain(problem, layout))
}

test "a problem names the fixed piece whose order holds the furniture back" {
  against_wall: List<Piece> = [sized(:cabinet, 200, 375, 100, 40), sized(:wall, 300, 400, 400)]
  expect explained(against_wall + [sized(:door, 900, 375, 90)]) == [
    "Cabinet and Wall are only 0.2 mm apart. Cabinet has to stay in line with the center of Door.",
  ]
  expect explained(against_wall + [sized(:door, 900, 365, 90)])
    == ["Cabinet and Wall are only 2.1 mm apart. Cabinet can't pass the center of Door."]
  expect explained(against_wall + [sized(:door, 900, 385, 90)]).is_empty()

  layout = Layout.of(at_one_to_forty(against_wall + [sized(:door, 900, 375, 90)]))
  expect piece_to_edit(layout.problems[0], layout)?.name == "Cabinet"
}

expect explained([sized(:door, 300, 400, 90), sized(:window, 380, 400, 90)])
  == ["Door and Window run into each other."]

test "a hidden piece is named, with what hides it" {
  (curtain, door) = (sized(:curtain, 300, 400, 90), sized(:door, 300, 400, 90))
  expect explained([curtain, door])[0]
    == "Curtain is hidden by Door, so too little of it can be felt."
  expect explained([curtain, door, curtain])[0]
    == "Curtain is hidden by Door and Curtain 2, so too little of it can be felt."
  expect explained([curtain, door, curtain, curtain])[0]
    == "Curtain is hidden by Door and 2 other pieces, so too little of it can be felt."
}

test "what's left out of the title or of a name is explained" {
  plan = Plan {
    ..at_one_to_forty([Piece { ..Piece(:chair, 300, 300), name: "Chair ★" }]),
    title: "Rosencrantz and Guildenstern are dead",
    paper: :a4,
    is_landscape: false,
  }

  layout = Layout.of(plan)
  expect (layout.problems + [Problem.outside(0)]).map(problem => explain(problem, layout)) == [
    "Only “Rosencrantz and Guildenstern” fits above the drawing. The key has the whole title.",
    "The braille leaves out these characters: ★",
    "Chair ★ runs over the edge of the drawing.",
  ]
}

test "a wall that's a millimeter from another all along is listed" {
  expect explained([sized(:wall, 300, 400, 400), sized(:wall, 300, 412, 200)])
    == ["Wall 2 runs close alongside Wall, so too little of it can be felt."]
}

test "a door that's beside its wall, and so cuts no gap in it, is listed" {
  expect explained([sized(:wall, 300, 400, 400), sized(:door, 300, 384, 90)])
    == ["Door runs close alongside Wall, so too little of it can be felt."]
}

test "a rug that's just inside a platform's edge all round is listed" {
  expect explained([sized(:platform, 300, 400, 300, 200), sized(:rug, 300, 400, 288, 188)])
    .has("Rug runs close alongside Platform, so too little of it can be felt.")
}

test "a narrow V of walls, and a platform against a wall, aren't listed" {
  var plan = Plan { ..Plan(), stage_width: 900, stage_depth: 550, paper: :a3 }
  _ = plan.pieces.add(Piece { ..sized(:wall, 450, 550, 900), name: "Back wall" })
  _ = plan.pieces.add(Piece { ..sized(:wall, 250, 530, 300, turn: 70), name: "Flat" })
  _ = plan.pieces.add(sized(:platform, 700, 445, 300, 200))
  expect verdict(Layout.of(plan)) == "Everything has room"
}

test "a leader between the stools at a bar has its 5 mm, or is listed" {
  layout = Layout.of(bar_and_stools())
  expect layout.tags.all(tag => tag is not none)
  told = layout.problems.map(problem => explain(problem, layout))
  for owner, figure in layout.figures {
    leader = layout.tags[owner]?.leader else continue
    others = layout.figures.filter(it => it != figure).map(it => it.outline())
      + layout.tags.filter_map(tag => tag?.leader).filter(it => it != leader)
    expect (ruler.least_distance([leader], others, 5000) < 5000.0)
      == told.any(it => it.starts_with("The line to the label of {figure.piece.name} passes"))
  }
}

test "the same bar on A3 needs no leader" {
  layout = Layout.of(Plan { ..bar_and_stools(), paper: :a3 })
  expect layout.tags.all(placed => placed is some(tag) and tag.leader is none)
  expect verdict(layout) == "Everything has room"
}

test "a leader whose only way out is tight is drawn, and listed" {
  layout = Layout.of(strongroom())
  expect layout.tags[0]?.leader is not none
  expect layout.problems.map(problem => explain(problem, layout))
    == ["The line to the label of Safe passes only 3.3 mm from Front left."]
}

test "the same leader has room when the gap is 3 mm" {
  layout = Layout.of(Plan { ..strongroom(), gap: 3 })
  leader = layout.tags[0]?.leader else panic("there's no leader")
  expect layout.figures[4..].map(wall => ruler.distance(leader, wall.outline())) == [3500.0, 3500.0]
  expect verdict(layout) == "Everything has room"
}
