// Replacing the plan with another, without losing it. set/shelf.stet says which are kept.
import json
import storage
import widgets/toasts
import ../set/plan { Plan }
import ../set/shelf
import ./downloads
import ./work

const storage_key = "shelf"

// `switch_to` deals with a save that fails.
live store = storage.slot(storage_key, List<Plan>(), shows_notice: false)

pub live replaced_plans = @store.value.filter(it => it != work.plan)

// Starts on another plan altogether, and keeps the one that it replaces in the browser or else in a
// file.
pub fn switch_to(next: Plan) {
  replaced = copy work.plan
  @store.change(plans => plans = shelf.with_plan(plans, replaced))
  opened = "Opened “{next.title}”."
  if can_be_brought_back(replaced) {
    toasts.show("{opened} Undo or the New menu brings back the plan that you had.")
  } else {
    downloads.give_plan()
    toasts.show(
      "{opened} This browser couldn't keep “{replaced.title}”, so it was downloaded as a file.",
      kind: :warning,
      duration: 0s,
    )
  }

  work.save(next)
}

// This asks the browser, since the slot goes on holding a value that it couldn't save.
fn can_be_brought_back(replaced: Plan) -> Bool {
  if shelf.is_untouched(replaced) { return true }
  text = Storage.get(:local, storage_key) else return false
  json.try_decode<List<Plan>>(text) is some(plans) and plans.has(replaced)
}
