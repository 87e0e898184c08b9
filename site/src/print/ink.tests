// Finding each piece's ink on a drawing that was read from a file. A symbol is recognized by its
// shape alone, so nothing here knows where the layout meant to put it.
import ../geometry { Direction, Point, Shape }
import ../layout/figure { Figure }
import ../ruler
import ../set/piece { Piece }
import ../set/scale { Scale }
import ./marks { Mark, Sheet }
import ./reading { inked, is_raised, wiped }
import ./symbols

// `start` is the position of its first mark among the sheet's.
pub data Symbol { piece: Piece, start: Size, marks: List<Mark> }

// A symbol for each piece, in the same order. Pieces that look alike are taken in turn.
pub fn find_symbols(sheet: Sheet, pieces: [Piece], per_cm: Int) -> List<Symbol> {
  shapes = pieces.map(piece => symbols.draw(Figure.of(piece, Scale { per_cm })))

  // A chair begins as a table does, so the longer symbols are tried first.
  var missing = List.filled_by(pieces.size, i => i).sorted_by(i => -shapes[i].size)
  var found: List<Symbol?> = List.filled(pieces.size, none), start = 0
  while start < sheet.marks.size {
    if missing.find_where(i => begins_with(sheet.marks[start..], shapes[i])) is some(at) {
      i = missing.remove(at)
      found[i] = Symbol {
        piece: pieces[i],
        start,
        marks: sheet.marks[start..start + shapes[i].size],
      }

      start += shapes[i].size
    } else {
      start += 1
    }
  }

  found.map(symbol => symbol else panic("a piece isn't on the drawing"))
}

fn begins_with(marks: [Mark], shape: [Mark]) -> Bool {
  if marks.size < shape.size { return false }
  step = first_point(marks[0]).minus(first_point(shape[0]))
  for i, mark in shape {
    if marks[i] != shifted(mark, step) { return false }
  }

  true
}

fn first_point(mark: Mark) -> Point {
  match mark {
    :stroke(points, _) | :fill(points, _) => points[0]
    :braille(_, corner) => corner
  }
}

fn shifted(mark: Mark, step: Point) -> Mark {
  match mark {
    :stroke(points, thickness) => :stroke(points.map(point => point.plus(step)), thickness)
    :fill(points, ink) => :fill(points.map(point => point.plus(step)), ink)
    :braille(cells, corner) => :braille(cells, corner.plus(step))
  }
}

pub fn Symbol.black(self) -> List<Shape> { @marks.flat_map(inked) }

// The middle of the ink, halfway between its two sides and between its back and its front.
pub fn Symbol.middle(self) -> (F64, F64) {
  angle = (F64(@piece.turn) / 10.0).to_radians()
  (cos, sin, black) = (angle.cos(), angle.sin(), @black())
  (across, forward) = (halfway(black, cos, sin), halfway(black, -sin, cos))
  (across * cos - forward * sin, across * sin + forward * cos)
}

fn halfway(shapes: [Shape], x: F64, y: F64) -> F64 {
  var (low, high) = (F64.infinity(), -F64.infinity())
  for shape in shapes {
    for corner in shape.corners {
      along = F64(corner.x) * x + F64(corner.y) * y
      (low, high) = (min(low, along - F64(shape.radius)), max(high, along + F64(shape.radius)))
    }
  }

  (low + high) / 2.0
}

// Whether there's a spot that's raised, and that would be flat but for this symbol's ink.
pub fn Symbol.shows_on(self, sheet: Sheet) -> Bool {
  others = sheet.marks[..@start]
    + @marks.filter(mark => wiped(mark) is not none)
    + sheet.marks[@start + @marks.size..]
  @black().any(shape => {
    (with_it, without_it) = (near(shape, sheet.marks), near(shape, others))
    probes(shape).any(point => is_raised(with_it, point) and not is_raised(without_it, point))
  })
}

fn near(shape: Shape, marks: [Mark]) -> List<Mark> {
  box = ruler.box_of(shape)
  marks.filter(mark => {
    shapes = if wiped(mark) is some(area) { [area] } else { inked(mark) }
    shapes.any(other => ruler.may_be_within(0, box, ruler.box_of(other)))
  })
}

// Points that are just inside a shape, every half millimeter along its sides.
fn probes(shape: Shape) -> List<Point> {
  shape.sides().flat_map(((from, to)) => {
    steps = to.minus(from).length() / 500 + 1
    inward = Direction.of(Point(from.y - to.y, to.x - from.x))?.times(F64(100 - shape.radius))
    List.filled_by(steps + 1, i => from.toward(to, i, steps).plus(inward else Point(0, 0)))
  })
}
