// The last step: the sheets exactly as they'll be printed, and the files to print them from.
import fields
import icons { Icon }
import extra/data_table
import ../braille
import ../geometry { mm }
import ../print/key
import ../print/marks { Sheet, between_ruler_marks }
import ../print/master
import ../print/pdf
import ../print/svg
import ./downloads
import ./findings
import ./paper { Marks, Paper }
import ./work

pub view MasterStep() {
  live sheets = master.sheets(work.layout)

  <div class="workspace">
    <div class="sheets">
      for sheet in @sheets key sheet.name {
        <figure>
          <Paper sheet={sheet} label={sheet.name}><Marks marks={sheet.marks}/></Paper>
          <figcaption>
            {sheet.name}
            <button
              class="small ghost"
              aria-label="Download {sheet.name} as SVG"
              on.click={download_svg(sheet)}
            >
              <Icon name={icons.download}/>"SVG"
            </button>
          </figcaption>
        </figure>
      }
      <div class="whole-row"><PrintKey/></div>
    </div>
    <aside>
      <section>
        <h2>"The master"</h2>
        <button
          class="primary"
          on.click={downloads.give(pdf.write(@sheets), ".pdf", "application/pdf")}
        >
          <Icon name={icons.download}/>"Download PDF"
        </button>
        <Instructions sheet_count={@sheets.size}/>
      </section>
      <findings.Problems/>
    </aside>
  </div>
}

fn download_svg(sheet: Sheet) {
  downloads.give(svg.write(sheet), " - {sheet.name}.svg", "image/svg+xml")
}

view Instructions(sheet_count: Int) {
  <ol class="instructions">
    <li>
      "Print the {sheet_count} sheets on "
      <b>{work.plan.paper.title}</b>
      " at "
      <b>"actual size"</b>
      ". “Fit to page” would resize the braille."
    </li>
    <li>
      "Each sheet has two small marks in its top margin. Check with a ruler that their middles are "
      <b>"{between_ruler_marks / mm} mm"</b>
      " apart on each sheet, and print again if they're out by more than 2 mm."
    </li>
    <li>"Copy the sheets onto swell paper, and heat it to raise everything that's black."</li>
  </ol>
}

data KeyLine { label: Text, braille: Text, name: Text }
pub KeyLine is fields.Fields

fn key_lines() -> List<KeyLine> {
  key.rows(work.layout).map(row => KeyLine {
    label: row.piece.label,
    braille: braille.transcribe(row.piece.label).map(cell => "{cell}").join(""),
    name: key.wording(work.layout, row.piece),
  })
}

view PrintKey() {
  live columns = [
    data_table.column("label", "Label"),
    data_table.column("braille", "In braille", sortable: false, cell_class: "braille"),
    data_table.column("name", "Stands for", cell_class: "wording"),
  ]
  live table = data_table.table(key_lines(), line => line.label, @columns, is_paged: false)

  <h2>"The key in print"</h2>
  <data_table.Table
    table={@table}
    label="Key"
    id="key"
    cards={false}
    empty="There's nothing on the stage yet."
  />
}
