// The plan that's being worked on, which is saved in the browser at every change.
import json
import storage
import extra/undo { History }
import widgets/toasts
import ../layout/layout { Layout }
import ../set/piece { Piece }
import ../set/pieces { Refusal, most_pieces }
import ../set/plan { Plan }
import ../set/samples
import ../set/shelf
import ../set/vacancy

pub table Step | title: Str {
  stage        | "Set the stage"
  touch        | "Check the spacing"
  master       | "Print the master"
}

pub var step = Step.stage

var selected_id: Int? = none
var history = History<Plan>.new(max_steps: 200)

// The plan as it was when keys in a closed list began a choice. That's saved as it goes, but isn't
// in the history until it ends.
var before_choice: Plan? = none
var is_key_down_in_list = false

// After another tab has changed the plan, Undo here would erase its work.
live store = storage.slot("plan", samples.morning_room(), on.outside_change: forget_history())

// `switch_to` deals with a save that fails.
live shelf_store = storage.slot("shelf", List<Plan>(), shows_notice: false)

live has_chosen = @before_choice is some(before) and before != @plan

pub live plan = @store.value
pub live replaced_plans = @shelf_store.value.filter(it => it != @plan)
pub live is_unreadable = @store.is_unreadable
pub live layout = Layout.of(@plan)
pub live can_undo = @has_chosen or @history.can_undo()
pub live can_redo = not @has_chosen and @history.can_redo()
pub live selected: Piece? = if @selected_id is some(id) { @plan.pieces.find(id) } else { none }

pub fn go_to(next: Step) { @step = next }

pub fn select(id: Int?) { @selected_id = id }

// Each save that changes something is one step for Undo.
pub fn save(changed: Plan) {
  end_choice()
  if changed == @plan { return }
  @history.record(@plan)
  @store.set(changed)
}

pub fn set_key_down(is_down: Bool) { @is_key_down_in_list = is_down }

// Chooses an entry of a list. One that a key has reached takes the place of any that the keys have
// passed, so it's applied to the plan as it was before those.
pub fn choose(apply: fn(edit Plan)) {
  if not @is_key_down_in_list { end_choice() }
  var changed = copy (@before_choice else @plan)
  if @before_choice is none { @before_choice = @plan }
  apply(edit changed)
  if changed != @plan { @store.set(changed) }
  if not @is_key_down_in_list { end_choice() }
}

pub fn end_choice() {
  if @before_choice.take() is some(before) and before != @plan { @history.record(before) }
}

fn forget_history() {
  @history.clear()
  @before_choice = none
}

// Starts on another plan altogether, and keeps the one that it replaces in the browser or else in a
// file.
pub fn switch_to(next: Plan) {
  replaced = copy @plan
  @shelf_store.change(plans => plans = shelf.with_plan(plans, replaced))
  opened = "Opened “{next.title}”."
  if can_be_brought_back(replaced) {
    toasts.show("{opened} Undo or the New menu brings back the plan that you had.")
  } else {
    download_plan()
    toasts.show(
      "{opened} This browser couldn't keep “{replaced.title}”, so it was downloaded as a file.",
      kind: :warning,
      duration: 0s,
    )
  }

  save(next)
}

// This asks the browser, since the slot goes on holding a value that it couldn't save.
fn can_be_brought_back(replaced: Plan) -> Bool {
  if shelf.is_untouched(replaced) { return true }
  text = Storage.get(:local, "shelf") else return false
  json.try_decode<List<Plan>>(text) is some(plans) and plans.has(replaced)
}

pub fn undo_change() {
  end_choice()
  var earlier = copy @plan
  if @history.undo(edit earlier) { @store.set(earlier) }
}

pub fn redo_change() {
  end_choice()
  var later = copy @plan
  if @history.redo(edit later) { @store.set(later) }
}

// Puts a piece that's like `model` on a free part of the stage, ready to be moved by the keys.
pub fn add(model: Piece) {
  var changed = copy @plan
  id = changed.pieces.add(vacancy.put_down(model, @plan)) catch refusal { return explain(refusal) }
  save(changed)
  inspect(id)
}

pub fn inspect(id: Int) {
  (@step, @selected_id) = (:stage, id)
  Window.focus("piece-{id}")
}

pub fn update(piece: Piece) {
  var changed = copy @plan
  changed.pieces.update(piece) catch refusal { return explain(refusal) }
  save(changed)
}

pub fn remove(id: Int) {
  var changed = copy @plan
  changed.pieces.remove(id)
  save(changed)
}

pub fn refuse(reason: Str) { toasts.show(reason, kind: :error) }

fn explain(refusal: Refusal) {
  match refusal {
    :full => refuse("A plan can have up to {most_pieces} pieces.")
    :label_taken(by) => refuse("That label already stands for {by}.")
  }
}

pub fn download_plan() { download(json.encode(@plan), ".json", "application/json") }

// Every file is named after the plan.
pub fn download(contents: Str, ending: Str, content_type: Str) {
  Files.download(Files.from_bytes("{@plan.title}{ending}", content_type, contents))
}
