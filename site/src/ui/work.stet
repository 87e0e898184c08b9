// The plan that's being worked on, which is saved in the browser at every change.
import storage
import ../layout/layout { Layout }
import ../set/plan { Plan }
import ../set/samples

pub table Step | title: Str {
  touch        | "Check the spacing"
  master       | "Print the master"
}

pub var step = Step.touch

live store = storage.slot("plan", samples.morning_room())

pub live plan = @store.value
pub live layout = Layout.of(@plan)

pub fn go_to(next: Step) { @step = next }

pub fn save(changed: Plan) { @store.set(changed) }

// Every file is named after the plan.
pub fn download(contents: Str, ending: Str, content_type: Str) {
  Files.download(Files.from_bytes("{@plan.title}{ending}", content_type, contents))
}
