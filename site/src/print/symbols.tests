import ../layout/helpers { Doodle, sized }
import ./reading { inked }

fn figure_of(it: Doodle) -> Figure {
  Figure.of(sized(it.kind, 0, 0, Int(it.width) + 1, Int(it.depth) + 1, turn: it.turn), Scale {
    per_cm: 250,
  })
}

// The layout measures outlines and hollows, so its gaps are only real if the ink keeps to them.
// Five micrometers allows for rounding.
test "a symbol's ink is inside its outline, and outside its hollow" (doodle: Doodle) {
  figure = figure_of(doodle)
  outline = figure.outline()
  expect figure.bounds().grown(5).holds(outline.bounds())
  for ink in draw(figure).flat_map(inked) {
    for corner in ink.corners {
      expect outline.gap(Shape.line(corner, corner, 0)) + ink.radius <= 5
    }

    if figure.hollow() is some(hollow) { expect hollow.gap(ink) >= -5 }
  }
}

test "every kind's sample is different, and fits its box" {
  box = Rect { left: -9000, top: -5000, right: 9000, bottom: 5000 }
  drawn = Kind.all.map(kind => draw(sample(kind, Point(0, 0))))
  for marks in drawn {
    expect drawn.count(other => other == marks) == 1
    expect marks.flat_map(inked).all(ink => box.holds(ink.bounds()))
  }
}
