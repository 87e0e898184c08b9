import ../plans { at_one_to_forty, sized }

test "a new piece goes in the middle, or beside what's there" {
  expect put_down(Piece(:chair, 0, 0), at_one_to_forty([Piece(:rug, 740, 400)]))
    == Piece(:chair, 740, 400)
  expect put_down(Piece(:chair, 0, 0), at_one_to_forty([Piece(:chair, 740, 400)]))
    == Piece(:chair, 650, 400)
}

test "a new door goes in a free part of a wall" {
  plan = at_one_to_forty([sized(:wall, 500, 700, 800), sized(:window, 500, 700, 100)])
  expect put_down(Piece(:door, 0, 0), plan) == Piece(:door, 300, 700)
}
