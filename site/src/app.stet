import widgets/tabs
import widgets/toasts
import ./ui/master_step { MasterStep }
import ./ui/stage_step { StageStep }
import ./ui/touch_step { TouchStep }
import ./ui/work { Step }

view Page() {
  <div class="app">
    <header>
      <hgroup>
        <h1>"Touchable Stage Plan"</h1>
        <p>"From a measured set to a raised drawing with braille"</p>
      </hgroup>
      <tabs.Tabs
        id="steps"
        aria-label="Steps"
        items={Step.all}
        selected={work.step}
        on.select={work.go_to(value)}
      >
        view label(step) {
          <span class="step-number" aria-hidden="true">"{Int(step) + 1}"</span> {step.title}
        }
      </tabs.Tabs>
    </header>
    <main>
      <tabs.Panel id="steps">
        match work.step {
          :stage => <StageStep/>
          :touch => <TouchStep/>
          :master => <MasterStep/>
        }
      </tabs.Panel>
    </main>
    <toasts.ToastList/>
  </div>
}
