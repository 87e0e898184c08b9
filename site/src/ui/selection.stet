// The piece that's selected, which has its handles on the stage and its fields beside it.
import ../set/piece { Piece }
import ./steps
import ./work

var selected_id: Int? = none

pub live current: Piece? = if @selected_id is some(id) { work.plan.pieces.find(id) } else { none }

pub fn select(id: Int?) { @selected_id = id }

// Goes to a piece on the stage, ready for it to be moved by the keys.
pub fn inspect(id: Int) {
  steps.go_to(:stage)
  select(id)
  Window.focus("piece-{id}")
}
