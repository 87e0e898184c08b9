import ./helpers { at_one_to_forty, sized }

fn explained(pieces: [Piece]) -> List<Text> {
  layout = Layout.of(at_one_to_forty(pieces))
  layout.problems.map(problem => explain(problem, layout))
}

test "a problem names the fixed piece whose order holds the furniture back" {
  against_wall: List<Piece> = [sized(:cabinet, 200, 375, 100, 40), sized(:wall, 300, 400, 400)]
  expect explained(against_wall + [sized(:door, 900, 375, 90)]) == [
    "Cabinet and Wall are only 0.2 mm apart. Cabinet has to stay in line with the center of Door.",
  ]
  expect explained(against_wall + [sized(:door, 900, 365, 90)])
    == ["Cabinet and Wall are only 2.1 mm apart. Cabinet can't pass the center of Door."]
  expect explained(against_wall + [sized(:door, 900, 385, 90)]).is_empty()

  layout = Layout.of(at_one_to_forty(against_wall + [sized(:door, 900, 375, 90)]))
  expect piece_to_edit(layout.problems[0], layout)?.name == "Cabinet"
}

expect explained([sized(:door, 300, 400, 90), sized(:window, 380, 400, 90)])
  == ["Door and Window run into each other."]
