// The stage from above, where pieces are picked up, moved, resized and turned.
import browser { document }
import ../geometry { Point, nearest }
import ../layout/frame
import ../set/bases
import ../set/captions
import ../set/dragging { Grip, grip_point }
import ../set/piece { Piece }
import ../set/scale { stage_mm }
import ./edits
import ./scenery { Caption, Scenery }
import ./selection
import ./work

const meter = 1000

// `offset` is none until the pointer has gone far enough for this not to be a click.
data Drag {
  piece: Piece,
  grip: Grip,
  pointer_id: Int,
  from_x: F64,
  from_y: F64,
  offset: Point? = none,
}

pub view Stage() {
  var drag: Drag? = none

  live extent = frame.extent(work.plan, stage_mm)
  live pixel = max(@extent.width() / 900, @extent.height() / 550)
  live window = @extent.grown(48 * @pixel)

  // The plan doesn't change until a drag ends, so one that's abandoned leaves nothing behind.
  live held: Piece? = if @drag is some(drag) and drag.offset is some(offset) {
    dragging.dragged(drag.piece, drag.grip, offset, work.plan)
  } else {
    none
  }

  // Small pieces are drawn last, so that they can always be picked up.
  live pieces = work.plan.pieces.all
    .sorted_by(piece => (piece.kind.role.layer, -piece.width * piece.depth))
    .map(piece => in_mid_drag(piece, @held))

  live named_ids = captions.shown(
    work.plan.pieces.all.map(piece => in_mid_drag(piece, @held)),
    selection.current?.id,
    @pixel,
  )

  // Undo or another tab can take a piece away in mid-drag, and then its release is never heard.
  task abandon_stale_drag {
    run while @drag is some(drag) and selection.current != drag.piece

    @drag = none
  }

  action pick_up(piece_id: Int, grip: Grip, pointer: PointerEvent) {
    restart if running

    if pointer.button != 0 or @held is not none { return }

    // A finger doesn't move the focus as it lands. A field that still had it would be replaced by
    // the new piece's before it had reported what was typed.
    if document.active_element is some(focused) and focused.matches("input") {
      focused.blur()
      await next_draw()
    }

    selection.select(piece_id)
    @drag = Drag {
      piece: selection.current else return,
      grip,
      pointer_id: pointer.id,
      from_x: pointer.client_x,
      from_y: pointer.client_y,
    }
  }

  fn follow(pointer: PointerEvent) {
    current = @drag else return
    (x, y) = (pointer.client_x - current.from_x, pointer.client_y - current.from_y)
    if pointer.id != current.pointer_id or (current.offset is none and x.hypot(y) < 4.0) { return }
    per_pixel = F64(@window.width()) / pointer.width
    @drag = Drag { ..current, offset: Point(nearest(x * per_pixel), nearest(y * per_pixel)) }
  }

  fn put_down(pointer: PointerEvent) {
    current = @drag else return
    if pointer.id != current.pointer_id { return }
    if @held is some(piece) { edits.update(piece) }
    Window.focus("piece-{current.piece.id}")
    @drag = none
  }

  <svg
    id="stage"
    role="group"
    aria-label="The stage from above"
    tabindex="-1"
    viewBox="{@window.left} {@window.top} {@window.width()} {@window.height()}"
    font-size={captions.font_size * @pixel}
    style.--shape={F64(@window.width()) / F64(@window.height())}
    on.pointermove={follow(event)}
    on.pointerup={put_down(event)}
    on.pointercancel={@drag = none}
    on.keydown.escape={if @drag is none { selection.select(none) } else { @drag = none }}
  >
    <rect
      class="wings"
      role="presentation"
      x={@window.left}
      y={@window.top}
      width="100%"
      height="100%"
      on.click={selection.select(none)}
    />
    <Boards pixel={@pixel}/>
    // An element keeps the pointer through a drag only if it has an `on.pointermove`, so each piece
    // and grip has an empty one. The moves bubble up to the `<svg>`, which follows them.
    for piece in @pieces {
      <g
        id="piece-{piece.id}"
        class="piece"
        role="button"
        tabindex="0"
        aria-label={piece.name}
        aria-pressed={selection.current?.id == piece.id}
        on.pointerdown={pick_up(piece.id, :body, event)}
        on.pointermove={}
        on.click={selection.select(piece.id)}
        on.keydown={if @drag is none { press(piece, event) }}
      >
        <Scenery piece={piece} pixel={@pixel}/>
      </g>
    }
    <g class="names" aria-hidden="true">
      for piece in @pieces {
        if @named_ids.has(piece.id) { <Caption piece={piece} pixel={@pixel}/> }
      }
    </g>
    if selection.current is some(piece) {
      for i, grip in grips(piece, @pixel) key i {
        if @held is not none and @drag?.grip != grip { continue }
        point = grip_point(@held else piece, grip)
        <circle
          class="grip"
          class.knob={grip is :knob(_)}
          cx={point.x}
          cy={point.y}
          r={6 * @pixel}
          on.pointerdown={pick_up(piece.id, grip, event)}
          on.pointermove={}
        />
      }
    }
  </svg>
}

// The things on a base are seen to go along with it.
fn in_mid_drag(piece: Piece, dragged: Piece?) -> Piece {
  held = dragged else return piece
  if piece.id == held.id { return held }
  if piece.base == held.id and work.plan.pieces.find(held.id) is some(before) {
    return bases.carried(piece, before, held)
  }

  piece
}

// Handles on the corners of a small piece would leave nothing to pick it up by.
fn grips(piece: Piece, pixel: Int) -> List<Grip> {
  knob = Grip.knob(piece.depth * stage_mm.per_cm / 2 + 32 * pixel)
  match piece.kind.role {
    :line => [:end(-1), :end(1)]
    _ if max(piece.width, piece.depth) * stage_mm.per_cm < 28 * pixel => [knob]
    :opening => [:corner(-1, 0), :corner(1, 0), knob]
    else => [:corner(-1, -1), :corner(1, -1), :corner(1, 1), :corner(-1, 1), knob]
  }
}

fn press(piece: Piece, key: KeyEvent) {
  if key.ctrl or key.meta or key.alt { return }
  step = if key.shift { 10 } else { 50 }
  match key.key {
    "ArrowLeft" => nudge(piece, Point(-step, 0))
    "ArrowRight" => nudge(piece, Point(step, 0))
    "ArrowUp" => nudge(piece, Point(0, -step))
    "ArrowDown" => nudge(piece, Point(0, step))
    "Delete" | "Backspace" => edits.remove(piece.id)
    "Enter" | " " => selection.select(piece.id)
    else => return
  }

  key.prevent_default()
}

fn nudge(piece: Piece, step: Point) {
  selection.select(piece.id)
  edits.update(dragging.centered(piece, grip_point(piece, :body).plus(step), work.plan))
}

// The boards, with a line and a number at each meter.
view Boards(pixel: Int) {
  (width, depth) =
    (work.plan.stage_width * stage_mm.per_cm, work.plan.stage_depth * stage_mm.per_cm)

  <g class="boards" aria-hidden="true">
    <rect y={-depth} width={width} height={depth}/>
    for x in 0..=width / meter {
      <path d="M{x * meter} 0V{-depth}"/>
      <text x={x * meter} y={22 * pixel}>"{x}"</text>
    }
    for y in 1..=depth / meter {
      <path d="M0 {-y * meter}H{width}"/>
      <text x={-30 * pixel} y={-y * meter + 4 * pixel}>"{y} m"</text>
    }
    <text class="audience" x={width / 2} y={41 * pixel}>"AUDIENCE"</text>
    if work.plan.pieces.all.is_empty() {
      <text class="invitation" x={width / 2} y={-depth / 2}>
        "The stage is bare. Add a wall or some furniture from the row above."
      </text>
    }
  </g>
}
