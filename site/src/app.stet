import icons { Icon }
import widgets/shortcuts { Command }
import widgets/tabs
import widgets/toasts
import widgets/tooltips
import ./ui/master_step { MasterStep }
import ./ui/plan_menu { PlanMenu }
import ./ui/stage_step { StageStep }
import ./ui/steps { Step }
import ./ui/touch_step { TouchStep }
import ./ui/work

type Shortcut = undo | redo

const commands = [
  Command { id: Shortcut.undo, label: "Undo", keys: "mod+z" },
  Command { id: Shortcut.redo, label: "Redo", keys: "mod+shift+z" },
  Command { id: Shortcut.redo, label: "Redo", keys: "mod+y" },
]

view Page() {
  var listener = shortcuts.Listener()

  fn press(key: KeyEvent) {
    shortcut = @listener.press(key, commands) else return
    match shortcut {
      :undo => work.undo_change()
      :redo => work.redo_change()
    }
  }

  <div on.keydown={press(event)}>
    <header>
      <hgroup>
        <h1>"Touchable Stage Plan"</h1>
        <p>"From a measured set to a raised drawing with braille"</p>
      </hgroup>
      <tabs.Tabs
        id="steps"
        aria-label="Steps"
        items={Step.all}
        selected={steps.current}
        on.select={steps.go_to(value)}
      >
        view label(step) {
          <span class="step-number" aria-hidden="true">"{Int(step) + 1}"</span> {step.title}
        }
      </tabs.Tabs>
      <Toolbar/>
    </header>
    <main>
      <p class="printout-note">
        "The drawings are left out here, since their braille would be the wrong size. Print them from the PDF in step 3."
      </p>
      if work.is_unreadable {
        <p class="alert warning" role="alert">
          "The plan that was saved in this browser couldn't be read, so this is a sample."
        </p>
      }
      <tabs.Panel id="steps">
        match steps.current {
          :stage => <StageStep/>
          :touch => <TouchStep/>
          :master => <MasterStep/>
        }
      </tabs.Panel>
    </main>
    <toasts.ToastList/>
    <tooltips.Tooltips/>
  </div>
}

view Toolbar() {
  <div class="toolbar">
    <button
      class="ghost icon"
      aria-label="Undo"
      data-tip="Undo"
      disabled={not work.can_undo}
      on.click={work.undo_change()}
    >
      <Icon name={icons.undo_2}/>
    </button>
    <button
      class="ghost icon"
      aria-label="Redo"
      data-tip="Redo"
      disabled={not work.can_redo}
      on.click={work.redo_change()}
    >
      <Icon name={icons.redo_2}/>
    </button>
    <PlanMenu/>
  </div>
}
