// All the pieces of a set. Only this file can change them, so only it has to keep labels unique
// and things on their bases.
import json { Json }
import ./bases { is_supported }
import ./kinds { Kind }
import ./labels { Label }
import ./piece { Name, Piece }

// A sheet with half this many pieces on it is already hard to read by touch.
pub const most_pieces = 80

pub type Refusal = full | label_taken(by: Text)

pub type Pieces { pub readonly all: List<Piece> }
  claim @all.size <= most_pieces
  // allow(slow-guard): The claim above keeps the list short.
  claim every j in 0..@all.size {
    every i in 0..j { @all[i].label != @all[j].label and @all[i].id != @all[j].id }
  }
  // allow(slow-guard): So it does for this one.
  claim every piece in @all { is_supported(piece, @all) }

pub Pieces is Json

pub fn Pieces.new() -> Pieces { Pieces { all: [] } }

pub fn Pieces.find(self, id: Int) -> Piece? { @all.first_where(piece => piece.id == id) }

pub fn Pieces.base_of(self, thing: Piece) -> Piece? { @find(try thing.base) }

// The set without the things that are on bases.
pub fn Pieces.on_the_floor(self) -> Pieces {
  claim result.all == @all.filter(piece => piece.base is none)

  Pieces { all: @all.filter(piece => piece.base is none) }
}

// Adds a piece on the floor that's like `model`, with its own id, name and label, and returns the
// id.
pub fn Pieces.add(edit self, model: Piece) -> Int {
  claim fails == (old @all.size == most_pieces)
  claim if succeeds {
    @all.size == old @all.size + 1 and @all[..@all.size - 1] == old @all
  }

  claim if succeeds { @all[@all.size - 1].base is none }

  if @all.size == most_pieces { fail Refusal.full }
  id = @unused_id()
  name = @unused_name(model.name)
  label = labels.suggest(name, @all.map(piece => piece.label))
  @all.push(Piece { ..model, id, name, label, is_label_chosen: false, base: none })
  id
}

// Replaces the piece that has the same id, if it's still there. It keeps its kind, what it stands
// on follows from where it has gone, and the things on it go along.
pub fn Pieces.update(edit self, changed: Piece) {
  claim if fails { identical(self, old self) }

  // A thing that was on a base doesn't drop to the floor while there's a base under it.
  claim every i, was in old @all {
    if was.base is not none and @all[i].base is none {
      every base in old @all { not bases.can_stand_on(@all[i], base) }
    }
  }

  at = @all.find_where(piece => piece.id == changed.id) else return
  if @all.first_where(piece => piece.id != changed.id and piece.label == changed.label)
      is some(other) {
    fail Refusal.label_taken(other.name)
  }

  before = copy @all[at]
  after = Piece { ..changed, kind: before.kind }
  base = bases.after_move(before, after, @all)
  spec earlier = @all
  @all = @all.map(piece => if piece.id == after.id {
    Piece { ..after, base }
  } else if piece.base == after.id {
    bases.carried(piece, before, after)
  } else {
    piece
  })

  prove every i in 0..@all.size { @all[i].id == earlier[i].id }

  // Each thing that was within a base is within what that base has become.
  prove every i in 0..@all.size {
    every j in 0..@all.size {
      if i != at
          and earlier[i].base == earlier[j].id
          and bases.can_stand_on(earlier[i], earlier[j]) {
        bases.can_stand_on(@all[i], @all[j]) and @all[i].base == @all[j].id
      }
    }
  }

  prove is_supported(@all[at], @all)
}

// Makes a piece another kind, if it's still there. Nothing is moved, so a thing that can no longer
// stand on its base is left on the floor.
pub fn Pieces.change_kind(edit self, id: Int, kind: Kind) {
  claim @all.size == old @all.size
  claim every i, was in old @all {
    (@all[i].id, @all[i].x, @all[i].y, @all[i].width, @all[i].turn)
      == (was.id, was.x, was.y, was.width, was.turn)
  }

  // The piece has its new kind, and keeps a depth, a name and a label that the describer gave it.
  claim every i, was in old @all {
    if was.id == id and was.kind != kind {
      keeps_depth = was.kind.role.has_depth and kind.role.has_depth
      @all[i].kind == kind
        and @all[i].depth == (if keeps_depth { was.depth } else { kind.depth })
        and (if not was.is_named_for_its_kind() {
          @all[i].name == was.name and @all[i].label == was.label
        })
        and (if was.is_label_chosen { @all[i].label == was.label and @all[i].is_label_chosen })
    }
  }

  // All that can happen to another piece is that it's left on the floor.
  claim every i, was in old @all {
    if was.id != id { @all[i] == Piece { ..was, base: @all[i].base } }
  }

  // No piece gets a new base, or loses one that could still hold it.
  claim every i, was in old @all {
    @all[i].base
      == if is_supported(Piece { ..@all[i], base: was.base }, @all) { was.base } else { none }
  }

  claim if (old @all).all(was => was.id != id or was.kind == kind) { identical(self, old self) }

  before = @all.first_where(piece => piece.id == id and piece.kind != kind) else return
  changed = @as_kind(before, kind)
  pieces = @all.map(piece => if piece.id == id { changed } else { piece })
  @all = pieces.map(piece => bases.settled(piece, pieces))
}

// A depth that one of the kinds has no field for isn't carried over, and nor is a name that only
// says what the piece was.
fn Pieces.as_kind(self, piece: Piece, kind: Kind) -> Piece {
  usual = Piece(kind, piece.x, piece.y)
  depth = if piece.kind.role.has_depth and kind.role.has_depth { piece.depth } else { usual.depth }
  name = if piece.is_named_for_its_kind() { @unused_name(usual.name) } else { piece.name }
  @renamed(Piece { ..piece, kind, depth }, name)
}

// Puts a thing on a base, or with none on the floor. It does nothing unless they're a thing and a
// base that are still there.
pub fn Pieces.stand(edit self, id: Int, base_id: Int?) {
  at = @all.find_where(piece => piece.id == id and piece.kind.is_thing()) else return
  if base_id is none {
    @all[at].base = none
  } else if @all.first_where(piece => base_id == piece.id and piece.kind.is_base()) is some(base) {
    @all[at] = bases.put_on(@all[at], base)
  }
}

// The things on it are left on the floor.
pub fn Pieces.remove(edit self, id: Int) {
  at = @all.find_where(piece => piece.id == id) else return
  @all = @all.map(piece => if piece.base == id { Piece { ..piece, base: none } } else { piece })
  _ = @all.remove(at)
}

// The piece as it would be under a new name, with a label to suit.
pub fn Pieces.renamed(self, piece: Piece, name: Name) -> Piece {
  named = Piece { ..piece, name }
  if piece.is_label_chosen or name == piece.name { named } else { @relabeled(named) }
}

pub fn Pieces.relabeled(self, piece: Piece) -> Piece {
  taken = @all.filter(other => other.id != piece.id).map(other => other.label)
  Piece { ..piece, label: labels.suggest(piece.name, taken), is_label_chosen: false }
}

fn Pieces.unused_id(self) -> Int {
  claim every piece in @all { piece.id != result }

  var id = 1
  while @all.any(piece => piece.id == id) { id += 1 }
  id
}

// A second "Chair" is "Chair 2", and a copy of that is "Chair 3".
fn Pieces.unused_name(self, wanted: Name) -> Name {
  (start, last_word) = wanted.cut_last(' ')
  stem = if last_word?.to_int() is not none { start } else { wanted[..] }
  var name = copy wanted, number = 1
  while @all.any(piece => piece.name == name) {
    number += 1
    name = Name.of("{stem} {number}") else return wanted
  }

  name
}
