// The black-and-white master: the drawing, and then its key.
import ../braille
import ../geometry { Point, Rect, mm }
import ../layout/figure { Figure }
import ../layout/layout { Layout }
import ../layout/tags { Tag, leader_thickness }
import ../set/scale { Scale }
import ./key
import ./marks { Mark, Sheet, corner_mark, has_ruler_marks, ruler_marks, words }
import ./symbols

pub fn sheets(layout: Layout) -> List<Sheet> {
  // Any sheet can be checked with a ruler, whatever the paper and the scale.
  claim every sheet in result { has_ruler_marks(sheet) }

  [drawing(layout)] + key.sheets(layout)
}

pub fn drawing(layout: Layout) -> Sheet {
  require layout.tags.size == layout.figures.size

  // Each figure's symbol is drawn, though a later one may cover it, and so is each label that got a
  // place.
  claim every figure in layout.figures { has_symbol(result.marks, figure) }
  claim every i, figure in layout.figures { has_label(result.marks, figure, layout.tags[i]) }
  claim has_ruler_marks(result)

  (sheet, content) = (layout.frame.sheet, layout.frame.content)
  top: List<Mark> = [corner_mark(content), words(layout.heading, Point(content.left, content.top))]
  marks = ruler_marks(sheet)
    + top
    + layered(layout.figures)
    + labels(layout)
    + footer(content, layout.scale)
  Sheet { name: "Plan", width: sheet.width(), height: sheet.height(), marks }
}

fn layered(figures: [Figure]) -> List<Mark> {
  claim every figure in figures { has_symbol(result, figure) }

  figures.sorted_by(it => it.piece.kind.role.layer).flat_map(symbols.draw)
}

fn labels(layout: Layout) -> List<Mark> {
  require layout.tags.size == layout.figures.size
  claim every i, figure in layout.figures { has_label(result, figure, layout.tags[i]) }

  var marks = List<Mark>()
  for i, figure in layout.figures {
    tag = layout.tags[i] else continue
    marks.push(words(figure.piece.label, Point(tag.box.left, tag.box.top)))
    if tag.leader is some(line) { marks.push(:stroke(line.corners, leader_thickness)) }
  }

  marks
}

spec fn has_symbol(marks: [Mark], figure: Figure) -> Bool {
  if symbols.draw(figure) returns symbol {
    every mark in symbol { marks.has(mark) }
  }
}

spec fn has_label(marks: [Mark], figure: Figure, placed: Tag?) -> Bool {
  if placed is some(tag) {
    marks.has(words(figure.piece.label, Point(tag.box.left, tag.box.top)))
  }
}

data ScaleBar { stands_for: Text, length: Int }

// The shortest round distance that's long enough to measure with a finger.
fn scale_bar(scale: Scale) -> ScaleBar {
  cm = [10, 20, 50, 100, 200, 500, 1000].first_where(it => it * scale.per_cm >= 20 * mm) else 2000
  ScaleBar {
    stands_for: if cm < 100 { "{cm} cm" } else { "{cm / 100} m" },
    length: cm * scale.per_cm,
  }
}

// The scale bar is on the left, and the word "audience" is as near the middle as that allows.
fn footer(content: Rect, scale: Scale) -> List<Mark> {
  bar = scale_bar(scale)
  (top, middle) = (content.bottom - braille.height, content.bottom - braille.height / 2)
  (left, right) = (content.left, content.left + bar.length)
  caption = right + 5 * mm
  audience =
    max(content.center().x - width_of("audience") / 2, caption + width_of(bar.stands_for) + 18 * mm)
  [
    :stroke(
      [
        Point(left, top + mm),
        Point(left, middle + mm),
        Point(right, middle + mm),
        Point(right, top + mm),
      ],
      mm,
    ),
    words(bar.stands_for, Point(caption, top)),
    words("audience", Point(audience, top)),
  ]
}

fn width_of(text: Str) -> Int { braille.width(braille.transcribe(text).size) }
