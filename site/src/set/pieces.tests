fn chairs(count: Int) -> Pieces {
  var pieces = Pieces()
  for _ in 0..count { _ = pieces.add(Piece(:chair, 100, 100)) }
  pieces
}

test "pieces of one kind get their own names and labels" {
  var pieces = chairs(2)
  _ = pieces.add(copy pieces.all[1])
  expect pieces.all.map(piece => "{piece.label} {piece.name}")
    == ["ch Chair", "cr Chair 2", "ca Chair 3"]
}

test "a full set takes no more" {
  var pieces = chairs(most_pieces)
  expect pieces.add(Piece(:lamp, 0, 0)) fails Refusal.full
}

test "a label that's in use is refused, until its piece is removed" {
  var pieces = chairs(2)
  changed = Piece { ..pieces.all[1], label: "ch" }
  expect pieces.update(changed) fails Refusal.label_taken("Chair")
  pieces.remove(1)
  pieces.update(changed)
  expect pieces.all == [changed]
}

test "a label follows the name, unless it was chosen" {
  pieces = chairs(2)
  expect pieces.renamed(pieces.all[1], "Throne").label == "th"
  expect pieces.renamed(pieces.all[1], "Chest").label == "cs"
  expect pieces.renamed(Piece { ..pieces.all[1], is_label_chosen: true }, "Throne").label == "cr"
}

test "saved pieces that share a label can't be read" {
  saved = json.encode(chairs(2))
  expect json.try_decode<Pieces>(saved) == chairs(2)
  expect json.try_decode<Pieces>(saved.replace(`"cr"`, `"ch"`)) is none
}
