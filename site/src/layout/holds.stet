// Why a crowded piece wasn't moved farther. There may be empty paper right beside it, and yet it
// has to keep its order with a fixed piece on the other side of the stage.
import ../geometry { mm }
import ./axis { least_lead }
import ./figure { Figure }
import ./layout { Layout }
import ./pushes

// Each case has the name of the fixed piece.
pub type Hold = level_with(Text) | short_of(Text)

// What stops `mover` from taking its shortest way clear of `other`, if it's the order that does.
pub fn find(mover: Figure, other: Figure, layout: Layout) -> Hold? {
  if not mover.piece.is_movable() { return none }
  gaps = other.parts().map(part => mover.gap_to(part))
  nearest = try gaps.find(try gaps.min())
  step = try pushes.clear_of(mover, other, nearest, layout.plan.gap * mm, layout.scale).first()
  lead = least_lead(layout.scale.per_cm)
  for fixed in layout.figures.filter(it => not it.piece.is_movable()) {
    drawn = fixed.pose.center.minus(mover.pose.center)
    (wanted, drawn_offset, true_offset) = if step.x.abs() > step.y.abs() {
      (step.x, drawn.x, fixed.piece.x - mover.piece.x)
    } else {
      (step.y, drawn.y, mover.piece.y - fixed.piece.y)
    }

    if true_offset == 0 { return :level_with(fixed.piece.name) }
    if wanted * true_offset > 0 and drawn_offset == true_offset * lead {
      return :short_of(fixed.piece.name)
    }
  }

  none
}
