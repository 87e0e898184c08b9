// All the pieces of a set. Only this file can change them, so only it has to keep labels unique.
import json { Json }
import ./labels { Label }
import ./piece { Name, Piece }

// A sheet with half this many things on it is already hard to read by touch.
pub const most_pieces = 80

pub type Refusal = full | label_taken(by: Text)

pub type Pieces { pub readonly all: List<Piece> }
  claim @all.size <= most_pieces
  // allow(slow-guard): The claim above keeps the list short.
  claim every j in 0..@all.size {
    every i in 0..j { @all[i].label != @all[j].label and @all[i].id != @all[j].id }
  }

pub Pieces is Json

pub fn Pieces.new() -> Pieces { Pieces { all: [] } }

pub fn Pieces.find(self, id: Int) -> Piece? { @all.first_where(piece => piece.id == id) }

// Adds a piece that's like `model`, with its own id, name and label, and returns the id.
pub fn Pieces.add(edit self, model: Piece) -> Int {
  claim fails == (old @all.size == most_pieces)
  claim if succeeds {
    @all.size == old @all.size + 1 and @all[..@all.size - 1] == old @all
  }

  if @all.size == most_pieces { fail Refusal.full }
  id = @unused_id()
  name = @unused_name(model.name)
  label = labels.suggest(name, @all.map(piece => piece.label))
  @all.push(Piece { ..model, id, name, label, is_label_chosen: false })
  id
}

// Replaces the piece that has the same id, if it's still there.
pub fn Pieces.update(edit self, changed: Piece) {
  claim if fails { identical(self, old self) }

  at = @all.find_where(piece => piece.id == changed.id) else return
  if @all.first_where(piece => piece.id != changed.id and piece.label == changed.label)
      is some(other) {
    fail Refusal.label_taken(other.name)
  }

  @all[at] = changed
}

pub fn Pieces.remove(edit self, id: Int) {
  at = @all.find_where(piece => piece.id == id) else return
  _ = @all.remove(at)
}

// The piece as it would be under a new name, with a label to suit.
pub fn Pieces.renamed(self, piece: Piece, name: Name) -> Piece {
  named = Piece { ..piece, name }
  if piece.is_label_chosen or name == piece.name { named } else { @relabeled(named) }
}

pub fn Pieces.relabeled(self, piece: Piece) -> Piece {
  taken = @all.filter(other => other.id != piece.id).map(other => other.label)
  Piece { ..piece, label: labels.suggest(piece.name, taken), is_label_chosen: false }
}

fn Pieces.unused_id(self) -> Int {
  claim every piece in @all { piece.id != result }

  var id = 1
  while @all.any(piece => piece.id == id) { id += 1 }
  id
}

// A second "Chair" is "Chair 2", and a copy of that is "Chair 3".
fn Pieces.unused_name(self, wanted: Name) -> Name {
  (start, last_word) = wanted.cut_last(' ')
  stem = if last_word?.to_int() is not none { start } else { wanted[..] }
  var name = copy wanted, number = 1
  while @all.any(piece => piece.name == name) {
    number += 1
    name = Name.of("{stem} {number}") else return wanted
  }

  name
}
