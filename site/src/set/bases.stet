// Things that stand on furniture, and what becomes of them when they or their bases are changed.
import ../geometry { Pose, hair }
import ./piece { Piece, Position }
import ./scale { heading, stage_cm }

// Whether the thing's center is within the base's true outline, edge included.
pub fn can_stand_on(thing: Piece, base: Piece) -> Bool {
  thing.kind.is_thing() and base.kind.is_base() and is_within(thing.x, thing.y, base)
}

fn is_within(x: Position, y: Position, base: Piece) -> Bool {
  if x == base.x and y == base.y { return true }
  (pose, point) = (stage_cm.pose(base), stage_cm.point(x, y))
  pose.depth_of(point, base.width, base.depth, base.kind.is_round) >= -hair
}

// It's on the floor, or else it's a thing and is within a base that's one of these pieces.
pub fn is_supported(piece: Piece, pieces: [Piece]) -> Bool {
  piece.base is none or pieces.any(base => piece.base == base.id and can_stand_on(piece, base))
}

// The piece where it is, but on the floor if its base can't hold it.
pub fn settled(piece: Piece, pieces: [Piece]) -> Piece {
  if is_supported(piece, pieces) { piece } else { Piece { ..piece, base: none } }
}

// The thing on this base, where it is if that's within the base, and otherwise at its center.
pub fn put_on(thing: Piece, base: Piece) -> Piece {
  (x, y) = if can_stand_on(thing, base) { (thing.x, thing.y) } else { (base.x, base.y) }
  Piece { ..thing, x, y, base: base.id }
}

// What a piece stands on once it has been changed. That's the last of the bases that it has come
// into, or else the one that it had. If it has left that, it's the last that it's still within.
pub fn after_move(before: Piece, after: Piece, pieces: [Piece]) -> Int? {
  claim is_supported(Piece { ..after, base: result }, pieces)

  // It's on the floor just if it was there and has entered no base, or has no base under it.
  claim (result is none) == every base in pieces {
    not can_stand_on(after, base) or (before.base is none and can_stand_on(before, base))
  }

  var kept: Int? = none
  for base in reverse pieces {
    if not can_stand_on(after, base) { continue }
    if not can_stand_on(before, base) { return base.id }
    if before.base is some(own) and (kept is none or base.id == own) { kept = base.id }
  }

  kept
}

// A thing once its base has been changed. Dragging a corner shifts a base's center as well as
// changing its size, and the thing doesn't follow that.
pub fn carried(thing: Piece, before: Piece, after: Piece) -> Piece {
  claim result.id == thing.id and result.label == thing.label and result.base == after.id
  claim if thing.kind.is_thing() and after.kind.is_base() { can_stand_on(result, after) }

  if (before.width, before.depth) != (after.width, after.depth) { return put_on(thing, after) }

  turned = Piece { ..thing, turn: (thing.turn + after.turn - before.turn).floor_mod(3600) }
  offset = stage_cm.center(thing).minus(stage_cm.center(before))
  swing = Pose { center: stage_cm.center(after), across: heading(after.turn - before.turn) }
  at = swing.at(offset.x, offset.y)
  (x, y) = match (Position.of(at.x), Position.of(-at.y)) {
    (some(x), some(y)) => (x, y)
    else => (after.x, after.y)
  }

  put_on(Piece { ..turned, x, y }, after)
}
