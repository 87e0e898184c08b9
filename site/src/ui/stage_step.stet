// The first step: placing the set at its true size.
import ../geometry { Point }
import ../print/master
import ../print/symbols
import ../set/kinds { Kind }
import ../set/piece { Piece }
import ./edits
import ./findings
import ./inspector { Inspector }
import ./paper { Marks, Paper }
import ./stage { Stage }
import ./steps
import ./work

pub view StageStep() {
  <div class="workspace">
    <div>
      <Palette/>
      <div class="house"><Stage/></div>
      <p class="hint">
        "Drag a piece to move it, a white handle to resize it, or the blue one to turn it. The arrow keys move it by 5 cm, or by 1 cm with Shift."
      </p>
    </div>
    <aside><Preview/><Inspector/></aside>
  </div>
}

// Each button shows the symbol that its piece will have on the paper.
view Palette() {
  <div class="kinds" role="group" aria-label="Add a piece">
    for kind in Kind.all {
      <button
        class="ghost"
        aria-label="Add {kind.title.lower_ascii()}"
        on.click={edits.add(Piece(kind, 0, 0))}
      >
        <svg viewBox="-10 -6 20 12" aria-hidden="true">
          <Marks marks={symbols.draw(symbols.sample(kind, Point(0, 0)))}/>
        </svg>
        {kind.title}
      </button>
    }
  </div>
}

view Preview() {
  live sheet = master.drawing(work.layout)

  <section>
    <button class="plain preview" aria-label="Open the touch plan" on.click={steps.go_to(:touch)}>
      <Paper sheet={@sheet} label="A preview of the touch plan">
        <Marks marks={@sheet.marks}/>
      </Paper>
    </button>
    <findings.Verdict/>
  </section>
}
