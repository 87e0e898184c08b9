// Notes for a sighted describer, which are drawn with the touch plan but are never printed.
import ../geometry { Point, Rect, Shape }
import ../layout/layout { Layout }
import ../layout/report
import ../print/svg { in_mm, points }

// Where each changed piece really is, a line along its move, and a glow round each one that has a
// problem.
pub view Underlay(layout: Layout) {
  for figure in layout.figures key figure.piece.id {
    if figure.pose.center != figure.home or figure.enlargement(layout.scale) > 1.0 {
      <g class="true-place"><Blot shape={layout.scale.true_outline(figure.piece)}/></g>
    }
    if figure.pose.center != figure.home {
      <polyline class="move" points={points([figure.home, figure.pose.center])}/>
    }
  }
  for i in Set.of(layout.problems.flat_map(report.involved)) {
    <g class="in-trouble">
      for j, part in layout.figures[i].parts() key j {
        <Blot shape={Shape { ..part, radius: part.radius + 2000 }}/>
      }
    </g>
  }
}

// Each label in print.
pub view Overlay(layout: Layout) {
  for i, figure in layout.figures key figure.piece.id {
    if layout.tags[i] is some(tag) {
      <text x={in_mm(tag.box.center().x)} y={in_mm(baseline(tag.box, figure.pose.center))}>
        {figure.piece.label}
      </text>
    }
  }
}

// The print goes on the side of the braille that's away from its piece.
fn baseline(label: Rect, piece: Point) -> Int {
  if label.bottom < piece.y { label.top - 1500 } else { label.bottom + 4000 }
}

view Blot(shape: Shape) {
  <polygon points={points(shape.corners)} stroke-width={in_mm(2 * shape.radius)}/>
}
