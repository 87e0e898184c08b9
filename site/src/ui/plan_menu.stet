// Starting another plan, and keeping plans in files.
import icons { Icon }
import json
import uploads
import widgets/menus
import ../set/plan { Plan }
import ../set/samples
import ./downloads
import ./edits
import ./replacing
import ./selection
import ./steps
import ./work

pub view PlanMenu() {
  <menus.Menu class="ghost">
    view label() { <Icon name={icons.file_plus}/> "New" }
    <menus.MenuItem on.click={start(Plan())}>"Empty stage"</menus.MenuItem>
    <menus.MenuItem on.click={start(samples.morning_room())}>
      "Sample: a morning room"
    </menus.MenuItem>
    <menus.MenuItem on.click={start(samples.garret())}>"Sample: a garret"</menus.MenuItem>
    for i, plan in replacing.replaced_plans key i {
      <menus.MenuItem on.click={start(plan)}>
        <span class="replaced">
          "Bring back “{plan.title}” ({plan.pieces.all.size.with_noun("piece", "pieces")})"
        </span>
      </menus.MenuItem>
    }
  </menus.Menu>
  <uploads.FileButton
    class="ghost"
    accept=".json"
    multiple={false}
    on.files={for file in value { open(file) }}
  >
    <Icon name={icons.folder_open}/>"Open"
  </uploads.FileButton>
  <button class="ghost" data-tip="Save this plan as a file" on.click={downloads.give_plan()}>
    <Icon name={icons.save}/>"Save"
  </button>
}

fn start(plan: Plan) {
  selection.select(none)
  steps.go_to(:stage)
  if plan != work.plan { replacing.switch_to(plan) }
}

action open(file: File) {
  queue if running

  text = await Files.read_text(file) else return edits.refuse("That file couldn't be read as text.")
  start(
    json.try_decode<Plan>(text)
      else return edits.refuse("That file isn't a plan that this page saved.")
  )
}
