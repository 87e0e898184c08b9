// Figures that can be pushed about, but never out of order, or from the side that they're tucked in
// at.
import ../geometry { Point, Rect, mm }
import ../set/piece { Piece }
import ../set/scale { Scale }
import ./axis { Axis, Slot }
import ./figure { Figure }
import ./tucks { Tuck }

// Past this much in either direction, the drawing would say more that's false than useful.
pub const farthest_move = 20 * mm

// Each figure is of the piece at the same position, and they're in order.
pub spec fn keeps_order(figures: [Figure], pieces: [Piece]) -> Bool {
  figures.size == pieces.size
    and (every i in 0..pieces.size { figures[i].piece == pieces[i] })
    and are_in_order(figures)
}

// One is drawn left of another just if it's left of it on the stage, and lower on the sheet just if
// it's in front.
pub spec fn are_in_order(figures: [Figure]) -> Bool {
  every a in figures {
    every b in figures {
      (a.piece.x < b.piece.x) == (a.pose.center.x < b.pose.center.x)
        and (a.piece.y < b.piece.y) == (a.pose.center.y > b.pose.center.y)
    }
  }
}

pub type Arrangement {
  pub readonly pieces: List<Piece>,
  pub readonly scale: Scale,
  gap: Int,
  unmoved: List<Figure>,
  tucks: List<Tuck>,
  across: Axis,
  down: Axis,
}
  claim @unmoved.size == @pieces.size
    and @across.slots.size == @pieces.size
    and @down.slots.size == @pieces.size
  claim every i, piece in @pieces {
    @unmoved[i].piece == piece
      and @across.slots[i].truth == piece.x
      and @down.slots[i].truth == -piece.y
  }
  claim every i, figure in @unmoved {
    figure.is_to_scale(@scale)
      and is_tethered(@across.slots[i], figure.home.x, figure.piece)
      and is_tethered(@down.slots[i], figure.home.y, figure.piece)
  }

spec fn is_tethered(slot: Slot, home: Int, piece: Piece) -> Bool {
  home - freedom(piece) <= slot.low and slot.high <= home + freedom(piece)
}

pub spec fn Arrangement.is_unmoved(self) -> Bool {
  every i, figure in @unmoved {
    @across.slots[i].at == figure.home.x and @down.slots[i].at == figure.home.y
  }
}

pub fn Arrangement.new(pieces: [Piece], scale: Scale, field: Rect, gap: Int) -> Arrangement {
  claim result.pieces == pieces and result.scale == scale
  claim result.is_unmoved()

  unmoved = pieces.map(piece => Figure.of(piece, scale))
  across = unmoved.map(figure => {
    bounds = figure.bounds()
    slot(
      figure,
      figure.piece.x,
      figure.home.x,
      bounds.left - field.left,
      field.right - bounds.right,
    )
  })

  down = unmoved.map(figure => {
    bounds = figure.bounds()
    slot(
      figure,
      -figure.piece.y,
      figure.home.y,
      bounds.top - field.top,
      field.bottom - bounds.bottom,
    )
  })

  Arrangement {
    pieces,
    scale,
    gap,
    unmoved,
    tucks: tucks.find(unmoved),
    across: Axis(across, scale.origin.x, scale.per_cm),
    down: Axis(down, scale.origin.y, scale.per_cm),
  }
}

fn freedom(piece: Piece) -> Int {
  if piece.is_movable() { farthest_move } else { 0 }
}

fn slot(figure: Figure, truth: Int, at: Int, room_before: Int, room_after: Int) -> Slot {
  Slot {
    truth,
    at,
    low: at - room_before.clamp(0, freedom(figure.piece)),
    high: at + room_after.clamp(0, freedom(figure.piece)),
  }
}

pub fn Arrangement.figure(self, index: Size) -> Figure {
  @unmoved[index].moved_to(Point(@across.slots[index].at, @down.slots[index].at))
}

pub fn Arrangement.figures(self) -> List<Figure> {
  claim keeps_order(result, @pieces)
  claim every figure in result { figure.is_to_scale(@scale) and figure.is_near_home() }
  claim if @is_unmoved() {
    every figure in result { figure.pose.center == figure.home }
  }

  List.filled_by(@pieces.size, index => @figure(index))
}

// Moves a figure by as much of `step` as it can, and returns how much that was. It doesn't move
// at all if that would take a tucked piece from its side, so the rest can still be parted.
pub fn Arrangement.shove(edit self, index: Size, step: Point) -> Point {
  claim @pieces == old @pieces and @scale == old @scale

  (across, down) = (copy @across, copy @down)
  moved = Point(@across.shove(index, step.x), @down.shove(index, step.y))
  if moved == Point(0, 0) { return moved }
  is_allowed = @tucks.all(tuck => {
    now = offset(tuck, @across, @down)
    now == offset(tuck, across, down) or tuck.allows(now, @unmoved, @gap)
  })

  if is_allowed { return moved }
  (@across, @down) = (across, down)
  Point(0, 0)
}

fn offset(tuck: Tuck, across: Axis, down: Axis) -> Point {
  Point(
    across.slots[tuck.first].at - across.slots[tuck.second].at,
    down.slots[tuck.first].at - down.slots[tuck.second].at,
  )
}
