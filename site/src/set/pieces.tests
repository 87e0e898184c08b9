fn chairs(count: Int) -> Pieces {
  var pieces = Pieces()
  for _ in 0..count { _ = pieces.add(Piece(:chair, 100, 100)) }
  pieces
}

test "pieces of one kind get their own names and labels" {
  var pieces = chairs(2)
  _ = pieces.add(copy pieces.all[1])
  expect pieces.all.map(piece => "{piece.label} {piece.name}")
    == ["ch Chair", "cr Chair 2", "ca Chair 3"]
}

test "a full set takes no more" {
  var pieces = chairs(most_pieces)
  expect pieces.add(Piece(:lamp, 0, 0)) fails Refusal.full
}

test "a label that's in use is refused, until its piece is removed" {
  var pieces = chairs(2)
  changed = Piece { ..pieces.all[1], label: "ch" }
  expect pieces.update(changed) fails Refusal.label_taken("Chair")
  pieces.remove(1)
  pieces.update(changed)
  expect pieces.all == [changed]
}

test "a label follows the name, unless it was chosen" {
  pieces = chairs(2)
  expect pieces.renamed(pieces.all[1], "Throne").label == "th"
  expect pieces.renamed(pieces.all[1], "Chest").label == "cs"
  expect pieces.renamed(Piece { ..pieces.all[1], is_label_chosen: true }, "Throne").label == "cr"
}

test "saved pieces that share a label can't be read" {
  saved = json.encode(chairs(2))
  expect json.try_decode<Pieces>(saved) == chairs(2)
  expect json.try_decode<Pieces>(saved.replace(`"cr"`, `"ch"`)) is none
}

test "a new kind keeps the depth only if both kinds have a field for it" {
  (from, to) = (each(Kind.all), each(Kind.all))
  var pieces = Pieces()
  id = pieces.add(Piece { ..Piece(from, 300, 200), name: "Mine", width: 123, depth: 77, turn: 305 })
  before = copy pieces.all[0]
  pieces.change_kind(id, to)

  flat = [Kind.wall, :curtain, :edge, :door, :window]
  depth = if from != to and (flat.has(from) or flat.has(to)) { Piece(to, 0, 0).depth } else { 77 }
  expect pieces.all == [Piece { ..before, kind: to, depth }]
}

// The label and the name of a piece that's been made a chair, beside two other chairs.
fn made_a_chair(kind: Kind, name: Name) -> Text {
  var pieces = chairs(2)
  id = pieces.add(Piece { ..Piece(kind, 0, 0), name })
  pieces.change_kind(id, :chair)
  "{pieces.all[2].label} {pieces.all[2].name}"
}

test "a name follows the kind if it's the old kind's, alone or with a space and digits" {
  for name in ["Table", "Table 2", "Table 007", "Table 123456789012345678901234567890"] {
    expect made_a_chair(:table, Name.of(name) else panic("that's a name")) == "ca Chair 3"
  }

  expect made_a_chair(:round_table, "Round table 12") == "ca Chair 3"
  expect made_a_chair(:edge, "Stage edge") == "ca Chair 3"
}

test "any other name is kept, with its label" {
  for name in ["table", "Table2", "Table ", "Table  2", "Table -2", "Table 2a", "Table 2 3"] {
    expect made_a_chair(:table, Name.of(name) else panic("that's a name"))[3..] == name
  }

  expect made_a_chair(:table, "Table lamp") == "tl Table lamp"
  expect made_a_chair(:table, "Round table") == "rt Round table"
  expect made_a_chair(:round_table, "Table") == "tb Table"
}

test "the kind that a piece already has changes nothing, and nor does a piece that's gone" {
  var pieces = chairs(2)
  pieces.remove(1)
  before = copy pieces
  pieces.change_kind(2, :chair)
  pieces.change_kind(1, :sofa)
  expect pieces == before
}

test "a piece of a full set can change its kind" {
  var pieces = chairs(most_pieces)
  pieces.change_kind(40, :sofa)
  expect (pieces.all.size, pieces.all[39].name) == (most_pieces, "Sofa")
}
