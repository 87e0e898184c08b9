import ../plans { base_with, dining_table, prop, sized, ten_by_six }
import ./plan { Plan }

// On a stage of 10 m by 6 m, a pixel is 11 mm.
fn names(plan: Plan, selected: Int? = none) -> List<Text> {
  ids = shown(plan.pieces.all, selected, 11)
  plan.pieces.all.filter(piece => ids.has(piece.id)).map(piece => Text(piece.name))
}

test "of names in one place, the selected piece's is shown, or else the base's" {
  plan = dining_table([prop("Teapot", 500, 310), prop("Cup", 510, 310)])
  expect names(plan) == ["Dining table"]
  expect [1, 2, 3].map(id => names(plan, selected: id)) == [["Dining table"], ["Teapot"], ["Cup"]]
}

test "a base's name comes first, though it was added after its thing" {
  var plan = ten_by_six([prop("Teapot", 500, 310), Piece(:table, 500, 300)])
  plan.pieces.stand(1, 2)
  expect names(plan) == ["Table"]
}

test "of two things, it's the one that was added first, whatever their sizes and ids" {
  var plan = dining_table([prop("Gone", 420, 290), prop("Cup", 420, 290)])
  plan.pieces.remove(2)
  id = plan.pieces.add(prop("Teapot", 420, 290, side: 25))
  plan.pieces.stand(id, 1)
  expect id == 2 and names(plan) == ["Dining table", "Cup"]
}

test "a name that's left out takes no room from another" {
  plan = dining_table([prop("Teapot", 420, 280), prop("Saucer", 455, 280), prop("Spoon", 490, 280)])
  expect names(plan) == ["Dining table", "Teapot", "Spoon"]
  expect names(plan, selected: 3) == ["Dining table", "Saucer"]
}

test "a name that's just in front of another, or just beside it, is shown" {
  expect names(dining_table([prop("Decanter", 500, 300, side: 15)])).size == 2
  expect names(dining_table([prop("Cup", 565, 320)])).size == 2
  expect names(dining_table([prop("Cup", 550, 320)])).size == 1
}

test "a name is turned with its base" {
  for (turn, count) in [(0, 2), (900, 1)] {
    table = Piece { ..sized(:table, 500, 300, 220, 100, turn: turn), name: "Dining table" }
    expect names(base_with(table, [prop("Cup", 500, 290)])).size == count
  }
}

test "names on the floor, or on different bases, are all shown" {
  var plan = dining_table([prop("Teapot", 420, 280)])
  for piece in [prop("Cat", 500, 310), Piece(:chair, 420, 310), prop("Hat", 420, 290, side: 40)] {
    _ = plan.pieces.add(piece)
  }

  plan.pieces.stand(5, 4)
  expect names(plan) == ["Dining table", "Teapot", "Cat", "Chair", "Hat"]
}
