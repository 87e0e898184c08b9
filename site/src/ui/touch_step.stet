// The second step: choosing the paper, and seeing what had to change for the set to be read by
// touch.
import extra/zoomable { Zoomable }
import ../print/master
import ../set/plan { Paper }
import ./findings
import ./list_field { ListField }
import ./paper
import ./pencil
import ./work

var shows_notes = true

pub view TouchStep() {
  live sheet = master.drawing(work.layout)

  <div class="workspace">
    <div>
      <div class="desk" style.--shape={F64(@sheet.width) / F64(@sheet.height)}>
        <Zoomable label="Zoom in on the touch plan">
          <paper.Paper sheet={@sheet} label="The touch plan">
            if @shows_notes { <pencil.Underlay layout={work.layout}/> }
            <paper.Marks marks={@sheet.marks}/>
            if @shows_notes { <pencil.Overlay layout={work.layout}/> }
          </paper.Paper>
        </Zoomable>
      </div>
      <Legend/>
      <findings.Changes/>
    </div>
    <aside><PaperSettings/><findings.Problems/></aside>
  </div>
}

view Legend() {
  <div class="legend">
    <label>
      <input type="checkbox" role="switch" checked={edit @shows_notes}/>"Show notes in color"
    </label>
    if @shows_notes {
      <span><i class="swatch-true"></i>"True place and size"</span>
      <span><i class="swatch-move"></i>"How far it moved"</span>
      <span><i class="swatch-trouble"></i>"Short of space"</span>
    }
  </div>
}

view PaperSettings() {
  <section>
    <h2>"Paper"</h2>
    <div class="pair">
      <ListField>
        "Size"
        <select value={work.plan.paper} on.change={list_field.choose(plan => plan.paper = value)}>
          for choice in Paper.all { <option value={choice.name}>{choice.title}</option> }
        </select>
      </ListField>
      <ListField>
        "Way round"
        <select
          value={if work.plan.is_landscape { "landscape" } else { "portrait" }}
          on.change={list_field.choose(plan => plan.is_landscape = value == "landscape")}
        >
          <option value="landscape">"Landscape"</option>
          <option value="portrait">"Portrait"</option>
        </select>
      </ListField>
    </div>
    <ListField>
      "Gap for a fingertip"
      <select value={work.plan.gap} on.change={list_field.choose(plan => plan.gap = value)}>
        for gap in 3..=10 { <option value="{gap}">"{gap} mm"</option> }
      </select>
    </ListField>
    <p class="hint" id="scale">
      "The scale is about 1:{work.layout.scale.ratio()}. Braille is the same size on every paper."
    </p>
  </section>
}
