// Fixed pieces may touch on the paper, but one that lies along another can be lost in it, be wiped
// out by it, or be too close to tell from it. Its symbol would then be in the key, and nowhere for
// a finger to find.
import ../geometry { Direction, Pose, Shape, mm }
import ../set/kinds { Kind }
import ./crowding { are_joined }
import ./figure { Figure, outline_thickness }

// A pattern has to run this far for a finger to tell what it is, and solid black half as far.
const least_stretch = 6 * mm

// Lines run alongside each other if they're within 30° of parallel, whose sine this is.
const most_slant = 0.5

// The positions of the figures that leave too little of this one to feel, if they do.
pub fn hidden_by(figures: [Figure], index: Size, gap: Int) -> List<Size>? {
  figure = figures[index]
  others = List
    .filled_by(figures.size, i => Size(i))
    .filter(i => i != index and may_hide(figures, i, index, gap))
  if others.is_empty() { return none }

  needed = if is_solid(figure) { least_stretch / 2 } else { least_stretch }
  covers = others.filter(i => is_cover(figures, i, index))
  parts = covers.flat_map(i => figures[i].parts())
  var hiders = copy covers
  for trace in traces(figure) {
    var blocked = copy parts
    for i in others {
      near = margins(figures, i, index, trace, gap)
      if not near.is_empty() and not hiders.has(i) { hiders.push(i) }
      blocked.append(near)
    }

    if trace.longest_stretch_clear_of(blocked) >= needed { return none }
  }

  hiders.sorted()
}

// Pieces that are this close without being joined are listed as crowded instead. Thin lines are
// lost in solid black, but can only hide it by wiping it out.
fn may_hide(figures: [Figure], hider: Size, hidden: Size, gap: Int) -> Bool {
  (a, b) = (figures[hider], figures[hidden])
  a.bounds().is_within(gap, b.bounds())
    and (is_solid(a) or not is_solid(b) or is_drawn_over(figures, hider, hidden))
    and are_joined(a.piece, b.piece)
}

// Whether the first is drawn later than the second, and on a patch of white.
fn is_drawn_over(figures: [Figure], first: Size, second: Size) -> Bool {
  (a, b) = (figures[first], figures[second])
  a.wipes_paper() and (a.piece.kind.role.layer, first) > (b.piece.kind.role.layer, second)
}

pub fn is_cover(figures: [Figure], cover: Size, covered: Size) -> Bool {
  not is_drawn_over(figures, covered, cover) and figures[cover].gap(figures[covered]) <= 0
}

// The strips, a fingertip wide on each side, of the lines of a neighbor that run alongside a trace.
fn margins(figures: [Figure], neighbor: Size, owner: Size, trace: Shape, gap: Int) -> List<Shape> {
  (other, own) = (figures[neighbor], figures[owner])
  if not can_blur(other.piece.kind, own.piece.kind) { return [] }

  along = Direction.of(trace.corners[1].minus(trace.corners[0])) else panic("a trace has a length")
  var found = List<Shape>()
  for part in other.parts() {
    for (from, to) in part.sides() {
      run = Direction.of(to.minus(from)) else panic("a side has a length")
      square = Direction { x: -run.y, y: run.x }
      if (square.x * along.x + square.y * along.y).abs() > most_slant { continue }

      // What's set into a line, as a door is into its wall, wipes out all of its thickness.
      far_side = square.reach(own.pose.center.minus(from)).abs() + F64(part.radius)
      if is_drawn_over(figures, owner, neighbor) and far_side <= F64(own.depth / 2 + 2) { continue }

      middle = Pose { center: from.toward(to, 1, 2), across: run }
      strip = Shape.box(middle, to.minus(from).length(), 2 * (part.radius + gap - 1))
      if strip.gap(trace) <= 0 { found.push(strip) }
    }
  }

  found
}

// Whether a piece of one kind is hard to feel with the other close alongside it. A fireplace and
// steps are told by their depth, a wall is heavier than any other line, and a doorway or a window
// is only spoiled by a line that runs past it.
fn can_blur(neighbor: Kind, own: Kind) -> Bool {
  if own.role == :fixture or neighbor.role == :fixture { return false }
  if own == :wall { return neighbor == :wall }
  own.role != :opening or neighbor.role == :line
}

fn is_solid(figure: Figure) -> Bool { figure.piece.kind is :wall | :fireplace }

// The lines along which a figure can be felt. Those of a fixture run from its back to its front,
// down the arms of a fireplace and across the treads of steps.
fn traces(figure: Figure) -> List<Shape> {
  if figure.piece.kind.role == :opening {
    half = figure.width / 2
    return [Shape.line(figure.pose.at(-half, 0), figure.pose.at(half, 0), figure.depth)]
  }

  if figure.piece.kind.role != :fixture { return figure.parts() }
  (side, end) = (figure.width / 2 - 1500, figure.depth / 2)
  places: List<Int> = if figure.piece.kind == :steps { [-side, 0, side] } else { [-side, side] }
  places.map(x => Shape.line(figure.pose.at(x, -end), figure.pose.at(x, end), outline_thickness))
}
