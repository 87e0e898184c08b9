// The first step: placing the set at its true size.
import ../print/master
import ./findings
import ./paper { Marks, Paper }
import ./stage { Stage }
import ./work

pub view StageStep() {
  <div class="workspace">
    <div>
      <div class="house"><Stage/></div>
      <p class="hint">
        "Drag a piece to move it, a white handle to resize it, or the blue one to turn it. The arrow keys move it by 5 cm, or by 1 cm with Shift."
      </p>
    </div>
    <aside><Preview/></aside>
  </div>
}

view Preview() {
  live sheet = master.drawing(work.layout)

  <section>
    <button class="plain preview" aria-label="Open the touch plan" on.click={work.go_to(:touch)}>
      <Paper sheet={@sheet} label="A preview of the touch plan">
        <Marks marks={@sheet.marks}/>
      </Paper>
    </button>
    <findings.Verdict/>
  </section>
}
