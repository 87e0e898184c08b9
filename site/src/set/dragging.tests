import ../plans { at_one_to_forty, sized }

fn after(piece: Piece, grip: Grip, x: Int, y: Int, others: [Piece] = []) -> Piece {
  dragged(piece, grip, Point(x, y), at_one_to_forty(others))
}

test "a piece moves in steps of 5 cm, and stays on the stage" {
  expect after(Piece(:chair, 102, 100), :body, 520, -240) == Piece(:chair, 152, 125)
  expect after(Piece(:chair, 100, 100), :body, -9000, -9000) == Piece(:chair, 0, 800)
}

test "a door lines up with a wall that's near, and a chair doesn't" {
  wall = sized(:wall, 500, 400, 600, turn: 900)
  expect after(sized(:door, 400, 300, 90), :body, 700, 0, others: [wall])
    == sized(:door, 500, 300, 90, turn: 900)
  expect after(sized(:door, 400, 300, 90), :body, 500, 0, others: [wall])
    == sized(:door, 450, 300, 90)
  expect after(Piece(:chair, 400, 300), :body, 700, 0, others: [wall]) == Piece(:chair, 470, 300)
}

test "one end of a wall moves, and meets another wall's" {
  (wall, other) = (sized(:wall, 200, 100, 200), sized(:wall, 502, 500, 200))
  expect after(wall, :end(1), 1000, -4000) == sized(:wall, 250, 300, 500, turn: 3069)
  expect after(wall, :end(-1), 500, 0) == sized(:wall, 225, 100, 150)
  expect after(wall, :end(1), 900, -3900, others: [other])
    == sized(:wall, 251, 300, 501, turn: 3071)
  expect after(wall, :end(1), -2000, 0) == wall
}

test "a corner resizes a piece from its opposite corner, whichever way it's turned" {
  expect after(sized(:table, 300, 300, 100, 60), :corner(1, 1), 400, 200)
    == sized(:table, 320, 290, 140, 80)
  expect after(sized(:table, 300, 300, 100, 60, turn: 900), :corner(1, 1), 0, 400)
    == sized(:table, 300, 280, 140, 60, turn: 900)
  expect after(sized(:table, 300, 300, 100, 60), :corner(1, 1), -9000, 0).width == 5
}

expect after(Piece(:sofa, 300, 300), :knob(1000), 1000, 1020).turn == 900
expect after(Piece(:sofa, 300, 300), :knob(1000), -1000, 0).turn == 3150
