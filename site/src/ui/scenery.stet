// Pieces as they look on the stage, at their true size. The units are millimeters on the stage.
import ../set/captions
import ../set/piece { Piece }
import ../set/scale { stage_mm }

// `pixel` is about the size of a pixel on the screen, for what shouldn't shrink with the stage.
pub view Scenery(piece: Piece, pixel: Int) {
  center = stage_mm.center(piece)
  (width, depth) = (piece.width * stage_mm.per_cm, piece.depth * stage_mm.per_cm)
  (target_width, target_depth) = (max(width, 20 * pixel), max(depth, 20 * pixel))

  <g
    class="{piece.kind.role.name} is-{piece.kind.name}"
    transform="translate({center.x} {center.y}) rotate({F64(piece.turn) / 10.0})"
  >
    <rect
      class="target"
      x={-target_width / 2}
      y={-target_depth / 2}
      width={target_width}
      height={target_depth}
    />
    <rect
      class="body"
      x={-width / 2}
      y={-depth / 2}
      width={width}
      height={depth}
      rx={if piece.kind.is_round { min(width, depth) / 2 } else { 20 }}
    />
    <path d={detail(piece, width / 2, depth / 2)}/>
  </g>
}

// The lines inside a piece that show what it is and which way it faces. `x` and `y` are half its
// size.
fn detail(piece: Piece, x: Int, y: Int) -> Text {
  match piece.kind {
    :chair | :bed => "M{-x} {-y * 3 / 5}H{x}"
    :sofa | :fireplace => "M{-x * 4 / 5} {y}V{-y / 2}H{x * 4 / 5}V{y}"
    :steps => "M{-x} {-y / 3}H{x}M{-x} {y / 3}H{x}"
    :cabinet => "M{-x} {y * 3 / 4}H{x}"
    :window | :edge => "M{-x} 0H{x}"
    :plant | :lamp => "M{-x / 2} 0H{x / 2}M0 {-y / 2}V{y / 2}"
    else => ""
  }
}

pub view Caption(piece: Piece, pixel: Int) {
  at = captions.placing(piece, pixel)

  <text
    class.on-piece={at.is_on_piece}
    transform="translate({at.center.x} {at.center.y}) rotate({at.degrees})"
  >
    {piece.name}
  </text>
}
