// Pieces as they look on the stage, at their true size. The units are millimeters on the stage.
import ../geometry { Point }
import ../set/dragging { on_floor }
import ../set/piece { Piece }

// `pixel` is about the size of a pixel on the screen, for what shouldn't shrink with the stage.
pub view Scenery(piece: Piece, pixel: Int) {
  center = on_floor.pose(piece).center
  (width, depth) = (piece.width * on_floor.per_cm, piece.depth * on_floor.per_cm)
  (target_width, target_depth) = (max(width, 20 * pixel), max(depth, 20 * pixel))

  <g
    class="{piece.kind.role.name} is-{piece.kind.name}"
    transform="translate({center.x} {center.y}) rotate({F64(piece.turn) / 10.0})"
  >
    <rect
      class="target"
      x={-target_width / 2}
      y={-target_depth / 2}
      width={target_width}
      height={target_depth}
    />
    <rect
      class="body"
      x={-width / 2}
      y={-depth / 2}
      width={width}
      height={depth}
      rx={if piece.kind.is_round { min(width, depth) / 2 } else { 20 }}
    />
    <path d={detail(piece, width / 2, depth / 2)}/>
  </g>
}

// The lines inside a piece that show what it is and which way it faces. `x` and `y` are half its
// size.
fn detail(piece: Piece, x: Int, y: Int) -> Text {
  match piece.kind {
    :chair | :bed => "M{-x} {-y * 3 / 5}H{x}"
    :sofa | :fireplace => "M{-x * 4 / 5} {y}V{-y / 2}H{x * 4 / 5}V{y}"
    :steps => "M{-x} {-y / 3}H{x}M{-x} {y / 3}H{x}"
    :cabinet => "M{-x} {y * 3 / 4}H{x}"
    :window | :edge => "M{-x} 0H{x}"
    :plant | :lamp => "M{-x / 2} 0H{x / 2}M0 {-y / 2}V{y / 2}"
    else => ""
  }
}

// A name runs along the back of a wall or a door. Otherwise it's on its piece if it fits, or else
// in front.
pub view NameTag(piece: Piece, pixel: Int) {
  pose = on_floor.pose(piece)
  bounds = on_floor.true_outline(piece).bounds()
  fits = piece.name.char_count() * 7 * pixel < piece.width * on_floor.per_cm
    and 16 * pixel < piece.depth * on_floor.per_cm

  if not piece.kind.role.has_depth {
    <Words text={piece.name} at={pose.at(0, -16 * pixel)} turn={piece.turn}/>
  } else if piece.kind.role == :floor {
    <Words
      text={piece.name}
      at={pose.at(0, piece.depth * on_floor.per_cm / 2 - 12 * pixel)}
      turn={piece.turn}
    />
  } else if fits {
    <g class="on-piece"><Words text={piece.name} at={pose.center} turn={piece.turn}/></g>
  } else {
    <Words text={piece.name} at={Point(pose.center.x, bounds.bottom + 10 * pixel)} turn={0}/>
  }
}

view Words(text: Str, at: Point, turn: Int) {
  upright = (turn / 10 + 90) % 180 - 90

  <text transform="translate({at.x} {at.y}) rotate({upright})">{text}</text>
}
