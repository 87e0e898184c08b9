// The plan that's being worked on, which is saved in the browser at every change.
import storage
import extra/undo { History }
import widgets/toasts
import ../layout/layout { Layout }
import ../set/kinds { Kind }
import ../set/piece { Piece }
import ../set/pieces { Refusal, most_pieces }
import ../set/plan { Plan }
import ../set/samples
import ../set/shelf
import ../set/vacancy

pub table Step | title: Str {
  stage        | "Set the stage"
  touch        | "Check the spacing"
  master       | "Print the master"
}

pub var step = Step.stage

var selected_id: Int? = none
var history = History<Plan>.new(max_steps: 200)

// After another tab has changed the plan, Undo here would erase its work.
live store = storage.slot("plan", samples.morning_room(), on.outside_change: @history.clear())
live shelf_store = storage.slot("shelf", List<Plan>())

pub live plan = @store.value
pub live replaced_plans = @shelf_store.value.filter(it => it != @plan)
pub live is_unreadable = @store.is_unreadable
pub live layout = Layout.of(@plan)
pub live can_undo = @history.can_undo()
pub live can_redo = @history.can_redo()
pub live selected: Piece? = if @selected_id is some(id) { @plan.pieces.find(id) } else { none }

pub fn go_to(next: Step) { @step = next }

pub fn select(id: Int?) { @selected_id = id }

// Each save that changes something is one step for Undo.
pub fn save(changed: Plan) {
  if changed == @plan { return }
  @history.record(@plan)
  @store.set(changed)
}

// Starts on another plan altogether, and keeps the one that it replaces.
pub fn switch_to(next: Plan) {
  replaced = copy @plan
  @shelf_store.change(plans => plans = shelf.with_plan(plans, replaced))
  save(next)
}

pub fn undo_change() {
  var earlier = copy @plan
  if @history.undo(edit earlier) { @store.set(earlier) }
}

pub fn redo_change() {
  var later = copy @plan
  if @history.redo(edit later) { @store.set(later) }
}

// Puts a piece that's like `model` on a free part of the stage, ready to be moved by the keys.
pub fn add(model: Piece) {
  var changed = copy @plan
  id = changed.pieces.add(vacancy.put_down(model, @plan)) catch refusal { return explain(refusal) }
  save(changed)
  inspect(id)
}

pub fn inspect(id: Int) {
  (@step, @selected_id) = (:stage, id)
  Window.focus("piece-{id}")
}

pub fn update(piece: Piece) {
  var changed = copy @plan
  changed.pieces.update(piece) catch refusal { return explain(refusal) }
  save(changed)
}

pub fn change_kind(id: Int, kind: Kind) {
  var changed = copy @plan
  changed.pieces.change_kind(id, kind)
  save(changed)
}

pub fn stand(id: Int, base_id: Int?) {
  var changed = copy @plan
  changed.pieces.stand(id, base_id)
  save(changed)
}

pub fn remove(id: Int) {
  var changed = copy @plan
  changed.pieces.remove(id)
  save(changed)
}

pub fn refuse(reason: Str) { toasts.show(reason, kind: :error) }

fn explain(refusal: Refusal) {
  match refusal {
    :full => refuse("A plan can have up to {most_pieces} pieces.")
    :label_taken(by) => refuse("That label already stands for {by}.")
  }
}

// Every file is named after the plan.
pub fn download(contents: Str, ending: Str, content_type: Str) {
  Files.download(Files.from_bytes("{@plan.title}{ending}", content_type, contents))
}
