// Adding, changing and removing a piece, and saying why if that's refused.
import widgets/toasts
import ../set/piece { Piece }
import ../set/pieces { Refusal, most_pieces }
import ../set/vacancy
import ./selection
import ./work

// Puts a piece that's like `model` on a free part of the stage, and goes to it.
pub fn add(model: Piece) {
  var changed = copy work.plan
  piece = vacancy.put_down(model, work.plan)
  id = changed.pieces.add(piece) catch refusal { return explain(refusal) }
  work.save(changed)
  selection.inspect(id)
}

pub fn update(piece: Piece) {
  var changed = copy work.plan
  changed.pieces.update(piece) catch refusal { return explain(refusal) }
  work.save(changed)
}

pub fn remove(id: Int) {
  var changed = copy work.plan
  changed.pieces.remove(id)
  work.save(changed)
}

pub fn refuse(reason: Str) { toasts.show(reason, kind: :error) }

fn explain(refusal: Refusal) {
  match refusal {
    :full => refuse("A plan can have up to {most_pieces} pieces.")
    :label_taken(by) => refuse("That label already stands for {by}.")
  }
}
