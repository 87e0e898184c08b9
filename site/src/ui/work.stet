// The plan that's being worked on, which is saved in the browser at every change, and its history.
import storage
import extra/undo { History }
import ../layout/layout { Layout }
import ../set/plan { Plan }
import ../set/samples

type Move = to(Plan) | back | forward

var history = History<Plan>.new(max_steps: 200)

// A draft is a change that's shown and saved, but that another may still replace. It isn't in the
// history until it's kept, and meanwhile this is the plan as it was before.
var before_draft: Plan? = none

// After another tab has changed the plan, Undo here would erase its work.
live store = storage.slot("plan", samples.morning_room(), on.outside_change: forget_history())

live has_draft = @before_draft is some(before) and before != @plan

pub live plan = @store.value
pub live is_unreadable = @store.is_unreadable
pub live layout = Layout.of(@plan)
pub live can_undo = @has_draft or @history.can_undo()
pub live can_redo = not @has_draft and @history.can_redo()

// Each save that changes something is one step for Undo.
pub fn save(changed: Plan) { go(:to(changed)) }

pub fn undo_change() { go(:back) }
pub fn redo_change() { go(:forward) }

// Every move through the history starts from the plan that's shown, so a draft is kept first.
fn go(move: Move) {
  keep_draft()
  var next = copy @plan
  match move {
    :to(changed) => @history.change(edit next, it => it = changed)
    :back => @history.undo(edit next)
    :forward => @history.redo(edit next)
  }

  show(next)
}

// Makes a change as a draft, in place of any that hasn't been kept.
pub fn draft(apply: fn(edit Plan)) {
  var changed = copy (@before_draft else @plan)
  if @before_draft is none { @before_draft = @plan }
  apply(edit changed)
  show(changed)
}

// Makes the draft one step for Undo, if there is one and it changed anything.
pub fn keep_draft() {
  if @before_draft.take() is some(before) and before != @plan { @history.record(before) }
}

fn show(next: Plan) {
  if next != @plan { @store.set(next) }
}

fn forget_history() {
  @history.clear()
  @before_draft = none
}
