// Finding room for things on their tables, once everything on the floor has its place and its
// label. No figure that's already drawn is moved, so a thing that has no room is left off.
import ../geometry { Point, crosses, mm }
import ../set/piece { Piece }
import ./axis { least_lead }
import ./drawing { Drawing, is_its_table }
import ./figure { Figure }
import ./spots
import ./spread { barriers }
import ./table_tags { TagOption, options_beside, shortfall }

// How far to go before trying again, when there's no telling how far would help.
const blind_step = 2 * mm

// Draws a thing on its base if that's a table with room for it, and returns whether it was.
pub fn add(edit drawing: Drawing, piece: Piece) -> Bool {
  proved require piece.kind.is_thing()
  claim drawing.adds_to(old drawing)
  claim drawing.figures.map(it => it.piece)
    == old drawing.figures.map(it => it.piece) + if result { [piece] } else { [] }

  at = drawing.figures.find_where(it => is_its_table(it, piece)) else return false
  drawing.prepare_table(at)
  unmoved = Figure.of(piece, drawing.scale)
  beside = options_beside(unmoved, drawing.gap)
  spot = find_room(drawing, unmoved, drawing.figures[at], beside) else return false
  drawing = drawing.with_thing(unmoved.moved_to(spot), beside) else return false
  true
}

// A thing goes with its table, and then shifts within it by as little as gives it room. The quick
// tests come first, and most of them say how far it has to go.
fn find_room(drawing: Drawing, unmoved: Figure, table: Figure, beside: [TagOption]) -> Point? {
  proved require unmoved.is_to_scale(drawing.scale) and unmoved.piece.kind.is_thing()

  lines = barriers(drawing.figures, drawing.scale)
  neighbors = drawing.figures.filter(it => it.bounds().is_within(drawing.gap, table.bounds()))
  with_lead = drawing.leeway_with(least_lead(drawing.scale.per_cm), unmoved)
  wanted = with_lead.nearest_to(unmoved.home.plus(table.shift()))
  spots.nearest(drawing.leeway(unmoved), wanted, spot => {
    if lines.any(line => crosses(unmoved.home, spot, line)) { return blind_step }
    thing = unmoved.moved_to(spot)
    lack = shortfall(thing.outline(), thing.piece, drawing.gap, neighbors)
    if lack > 0 { return lack }

    lacks = beside.map(option => option.shifted(thing.shift()).shortfall(thing.piece, neighbors))
    if lacks.min() is some(least) and least > 0 { return least }
    if drawing.with_thing(thing, beside) is none { blind_step } else { 0 }
  })
}
