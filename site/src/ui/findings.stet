// The lists of what lacks space, and of what was moved or enlarged.
import icons { Icon }
import extra/data_table
import ../layout/report { millimeters }
import ../set/piece { Piece }
import ./selection
import ./work

pub view Verdict() {
  is_clear = work.layout.problems.is_empty()

  <p class="verdict" class.success={is_clear} class.danger={not is_clear} role="status">
    <Icon name={if is_clear { icons.circle_check } else { icons.triangle_alert }}/>
    {report.verdict(work.layout)}
  </p>
}

pub view Problems() {
  <section>
    <h2>"Space"</h2>
    <Verdict/>
    if not work.layout.problems.is_empty() {
      <ul class="problems" tabindex="0" aria-label="Problems">
        for i, problem in work.layout.problems key i {
          <li>
            <span>{report.explain(problem, work.layout)}</span>
            if report.piece_to_edit(problem, work.layout) is some(piece) { <Edit piece={piece}/> }
          </li>
        }
      </ul>
      <p class="hint">
        "For more room, try larger paper or a smaller gap, nudge a piece, or leave out what the play doesn't need."
      </p>
    }
    if not work.layout.left_off.is_empty() {
      <h3>"Only in the key"</h3>
      <ul class="left-off" tabindex="0" aria-label="Only in the key">
        for thing in work.layout.left_off {
          <li><span>{report.explain_left_off(thing, work.layout)}</span><Edit piece={thing}/></li>
        }
      </ul>
    }
  </section>
}

view Edit(piece: Piece) {
  <button class="link" aria-label="Edit {piece.name}" on.click={selection.inspect(piece.id)}>
    "Edit"
  </button>
}

pub view Changes() {
  live columns = [
    data_table.column("name", "Piece"),
    data_table.column("label", "Label"),
    data_table.column("moved", "Moved on paper", numeric: true),
    data_table.column("moved_on_stage", "As if on stage", numeric: true),
    data_table.column("direction", "Which way", width: 190),
    data_table.column("enlargement", "Enlarged", numeric: true),
  ]
  live table = data_table.table(
    report.changes(work.layout),
    change => "{change.id}",
    @columns,
    default_sort: "-moved",
    is_paged: false,
  )

  <h2>"What was moved or enlarged"</h2>
  <data_table.Table
    table={@table}
    label="Changes"
    id="changes"
    empty="Everything is drawn at its true place and size."
  >
    view cell(change, field) {
      match field {
        "moved" => "{millimeters(change.moved)}"
        "moved_on_stage" => "{change.moved_on_stage} cm"
        "enlargement" => if change.enlargement > 1.0 {
          "× {change.enlargement.to_fixed(2)}"
        } else {
          "no"
        }
        else => "{@table.cell_text(change, field)}"
      }
    }
  </data_table.Table>
}
