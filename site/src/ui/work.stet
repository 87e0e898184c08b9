// The plan that's being worked on, which is saved in the browser at every change.
import storage
import ../layout/layout { Layout }
import ../set/plan { Plan }
import ../set/samples

live store = storage.slot("plan", samples.morning_room())

pub live plan = @store.value
pub live layout = Layout.of(@plan)

pub fn save(changed: Plan) { @store.set(changed) }
