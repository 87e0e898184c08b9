import ../geometry { compass }
import ../plans { sized }
import ../random_plans { Doodle }
import ./reading { inked }

fn figure_of(it: Doodle) -> Figure {
  Figure.of(sized(it.kind, 0, 0, Int(it.width) + 1, Int(it.depth) + 1, turn: it.turn), Scale {
    per_cm: 250,
  })
}

// The layout measures outlines and hollows, so its gaps are only real if the ink keeps to them.
// Five micrometers allows for rounding.
test "a symbol's ink is inside its outline, and outside its hollow" (doodle: Doodle) {
  figure = figure_of(doodle)
  outline = figure.outline()
  expect figure.bounds().grown(5).holds(outline.bounds())
  for ink in draw(figure).flat_map(inked) {
    for corner in ink.corners {
      expect outline.gap(Shape.line(corner, corner, 0)) + ink.radius <= 5
    }

    if figure.hollow() is some(hollow) { expect hollow.gap(ink) >= -5 }
  }
}

// So a piece that's enlarged to 9 mm is that large to the finger too. A plant's spokes fall short
// by a twelfth.
test "a symbol's ink reaches every side of its figure" (doodle: Doodle) {
  for kind in Kind.all {
    figure = figure_of(Doodle { ..doodle, kind, turn: 0 })
    ink = draw(figure).flat_map(inked)
    for side in compass {
      half = F64(if side.y == 0.0 { figure.width } else { figure.depth }) / 2.0
      expect ink.any(shape => shape.reach(side) >= half * 0.92)
    }
  }
}

test "every kind's sample is different, and fits its box" {
  box = Rect { left: -9000, top: -5000, right: 9000, bottom: 5000 }
  drawn = Kind.all.map(kind => draw(sample(kind, Point(0, 0))))
  for marks in drawn {
    expect drawn.count(other => other == marks) == 1
    expect marks.flat_map(inked).all(ink => box.holds(ink.bounds()))
  }
}
