// Fixed pieces may touch on the paper, but one that lies along another can be lost in it or be
// wiped out by it. Its symbol would then be in the key, and nowhere for a finger to find.
import ../geometry { Shape, mm }
import ./crowding { are_joined }
import ./figure { Figure, outline_thickness }

// A pattern has to run this far for a finger to tell what it is, and solid black half as far.
const least_stretch = 6 * mm

// The positions of the figures that leave too little of this one to feel, if they do.
pub fn hidden_by(figures: [Figure], index: Size) -> List<Size>? {
  figure = figures[index]
  covers = List.filled_by(figures.size, i => Size(i)).filter(i => is_cover(figures, i, index))
  if covers.is_empty() { return none }
  parts = covers.flat_map(i => figures[i].parts())
  needed = if is_solid(figure) { least_stretch / 2 } else { least_stretch }
  if traces(figure).any(trace => trace.longest_stretch_clear_of(parts) >= needed) {
    none
  } else {
    covers
  }
}

// Pieces that run into each other without being joined are listed as crowded instead.
fn is_cover(figures: [Figure], cover: Size, covered: Size) -> Bool {
  (a, b) = (figures[cover], figures[covered])
  if cover == covered or not a.bounds().is_within(1, b.bounds()) { return false }
  is_on_top = (a.piece.kind.role.layer, cover) > (b.piece.kind.role.layer, covered)
  top = if is_on_top { a } else { b }

  // Where neither wipes the other out, thin lines are lost in solid black but can't hide it.
  can_hide = if top.wipes_paper() { is_on_top } else { is_solid(a) or not is_solid(b) }
  can_hide and are_joined(a.piece, b.piece) and a.gap(b) <= 0
}

fn is_solid(figure: Figure) -> Bool { figure.piece.kind is :wall | :fireplace }

// The lines along which a figure's ink can be felt. Those of a fixture run from its back to its
// front, down the arms of a fireplace and across the treads of steps.
fn traces(figure: Figure) -> List<Shape> {
  if figure.piece.kind.role != :fixture { return figure.parts() }
  (side, end) = (figure.width / 2 - 1500, figure.depth / 2)
  places: List<Int> = if figure.piece.kind == :steps { [-side, 0, side] } else { [-side, side] }
  places.map(x => Shape.line(figure.pose.at(x, -end), figure.pose.at(x, end), outline_thickness))
}
