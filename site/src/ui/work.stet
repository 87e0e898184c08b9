// The plan that's being worked on, which is saved in the browser at every change.
import storage
import extra/undo { History }
import ../layout/layout { Layout }
import ../set/plan { Plan }
import ../set/samples

var history = History<Plan>.new(max_steps: 200)

// The plan as it was when keys in a closed list began a choice. That's saved as it goes, but isn't
// in the history until it ends.
var before_choice: Plan? = none
var is_key_down_in_list = false

// After another tab has changed the plan, Undo here would erase its work.
live store = storage.slot("plan", samples.morning_room(), on.outside_change: forget_history())

live has_chosen = @before_choice is some(before) and before != @plan

pub live plan = @store.value
pub live is_unreadable = @store.is_unreadable
pub live layout = Layout.of(@plan)
pub live can_undo = @has_chosen or @history.can_undo()
pub live can_redo = not @has_chosen and @history.can_redo()

// Each save that changes something is one step for Undo.
pub fn save(changed: Plan) {
  end_choice()
  if changed == @plan { return }
  @history.record(@plan)
  @store.set(changed)
}

pub fn set_key_down(is_down: Bool) { @is_key_down_in_list = is_down }

// Chooses an entry of a list. One that a key has reached takes the place of any that the keys have
// passed, so it's applied to the plan as it was before those.
pub fn choose(apply: fn(edit Plan)) {
  if not @is_key_down_in_list { end_choice() }
  var changed = copy (@before_choice else @plan)
  if @before_choice is none { @before_choice = @plan }
  apply(edit changed)
  if changed != @plan { @store.set(changed) }
  if not @is_key_down_in_list { end_choice() }
}

pub fn end_choice() {
  if @before_choice.take() is some(before) and before != @plan { @history.record(before) }
}

fn forget_history() {
  @history.clear()
  @before_choice = none
}

pub fn undo_change() {
  end_choice()
  var earlier = copy @plan
  if @history.undo(edit earlier) { @store.set(earlier) }
}

pub fn redo_change() {
  end_choice()
  var later = copy @plan
  if @history.redo(edit later) { @store.set(later) }
}
