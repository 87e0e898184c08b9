// Fields for the exact measurements of the selected piece, or else of the stage.
import icons { Icon }
import unicode
import ../set/kinds { Kind }
import ../set/labels { Label }
import ../set/piece { Name, Piece, longest }
import ../set/plan { Plan }
import ./edits
import ./list_field { ListField }
import ./selection
import ./work

type Meters = Decimal(2)
type Degrees = Decimal(1)

pub view Inspector() {
  <section>
    <select
      aria-label="What to measure"
      class="subject"
      value={selection.current?.id}
      on.change={selection.select(value)}
    >
      <option value="">"The stage"</option>
      for piece in work.plan.pieces.all { <option value="{piece.id}">{piece.name}</option> }
    </select>
    if selection.current is some(piece) {
      <PieceFields key={piece.id} piece={piece}/>
    } else {
      <StageFields/>
    }
  </section>
}

view StageFields() {
  <NameField
    label="Title"
    name={work.plan.title}
    on.enter={work.save(Plan { ..work.plan, title: value })}
  />
  <div class="pair">
    <LengthField
      label="Stage width"
      cm={work.plan.stage_width}
      least={100}
      on.enter={work.save(Plan { ..work.plan, stage_width: value })}
    />
    <LengthField
      label="Stage depth"
      cm={work.plan.stage_depth}
      least={100}
      on.enter={work.save(Plan { ..work.plan, stage_depth: value })}
    />
  </div>
  <p class="hint">
    "Left and right are as the audience sees them. Select a piece to name it, and to type in its measurements."
  </p>
}

view PieceFields(piece: Piece) {
  fn set_label(typed: Str) {
    if typed.is_blank() { return edits.update(work.plan.pieces.relabeled(piece)) }
    label = Label.of(unicode.lower(typed.trim()))
      else return edits.refuse("A label is two or three letters, from a to z.")
    edits.update(Piece { ..piece, label, is_label_chosen: true })
  }

  <ListField class="list">
    "Kind"
    <select
      class="kind"
      value={piece.kind}
      on.change={list_field.choose(plan => plan.pieces.change_kind(piece.id, value))}
    >
      for kind in Kind.all { <option value={kind.name}>{kind.title}</option> }
    </select>
  </ListField>
  <NameField
    label="Name in the key"
    name={piece.name}
    on.enter={edits.update(work.plan.pieces.renamed(piece, value))}
  />
  <div class="pair">
    <label>
      "Braille label"
      <input autocapitalize="none" value={piece.label[..]} on.change={set_label(value)}/>
    </label>
    <label>
      "Turn (°)"
      <input
        value={Degrees.units(piece.turn)}
        on.change={edits.update(Piece { ..piece, turn: value.units.floor_mod(3600) })}
      />
    </label>
    <LengthField
      label="Center from left"
      cm={piece.x}
      least={0}
      on.enter={edits.update(Piece { ..piece, x: value })}
    />
    <LengthField
      label="Center from front"
      cm={piece.y}
      least={0}
      on.enter={edits.update(Piece { ..piece, y: value })}
    />
    <LengthField
      label={if piece.kind.role == :line { "Length" } else { "Width" }}
      cm={piece.width}
      least={1}
      on.enter={edits.update(Piece { ..piece, width: value })}
    />
    if piece.kind.role.has_depth {
      <LengthField
        label="Depth"
        cm={piece.depth}
        least={1}
        on.enter={edits.update(Piece { ..piece, depth: value })}
      />
    }
  </div>
  if piece.kind.is_thing() {
    <ListField class="list">
      "Stands on"
      <select
        class="base"
        value={piece.base}
        on.change={list_field.choose(plan => plan.pieces.stand(piece.id, value))}
      >
        <option value="">"The floor"</option>
        for base in work.plan.pieces.all.filter(it => it.kind.is_base()) {
          <option value="{base.id}">{base.name}</option>
        }
      </select>
    </ListField>
  }
  <div class="pair">
    <button on.click={edits.add(piece)}><Icon name={icons.copy_plus}/>"Duplicate"</button>
    <button on.click={edits.remove(piece.id)}><Icon name={icons.trash}/>"Remove"</button>
  </div>
}

view NameField(label: Str, name: Str, on.enter: Name) {
  fn enter(typed: Str) {
    on.enter(
      Name.of(unicode.trim(typed))
        else return edits.refuse("{label} has to have 1 to 60 characters.")
    )
  }

  <label>{label} <input value={name} on.change={enter(value)}/></label>
}

// It's typed in meters, and sent in centimeters.
view LengthField(label: Str, cm: Int, least: Int, on.enter: Int) {
  fn enter(typed: Meters) {
    if least <= typed.units <= longest { return on.enter(typed.units) }
    edits.refuse("{label} has to be from {Meters.units(least)} to {longest / 100} m.")
  }

  <label>
    "{label} (m)" <input inputmode="decimal" value={Meters.units(cm)} on.change={enter(value)}/>
  </label>
}
