// Finding a place on the drawing for each piece's label.
import ../braille
import ../geometry { Direction, Point, Pose, Rect, Shape, mm }
import ./figure { Figure }

pub const leader_thickness = 400

// Braille can't be read if anything is raised closer to it than this.
const clearance = 3 * mm

// A label is at least this much nearer to its own piece than to any other, so it's clear whose it
// is.
const favor = 2 * mm

// Labels that were any closer would read as one word.
const between_labels = 6 * mm

const leader_clearance = 2 * mm
const leader_lengths = [9 * mm, 16 * mm, 24 * mm]

// A label's place. One that can't be beside its piece has a thin line that leads there.
pub data Tag { box: Rect, leader: Shape? = none }

// A point on the edge of a figure, and a direction that leads away from it.
data Anchor { point: Point, outward: Direction }

type Search { figures: [Figure], bounds: List<Rect>, field: Rect, gap: Int, tags: List<Tag?> }
  claim @bounds == @figures.map(figure => figure.bounds())

// The box is the size of its label's braille, in the field, and both 5 mm and a fingertip from
// every other piece.
pub spec fn is_well_placed(
  tag: Tag,
  owner: Size,
  figures: [Figure],
  field: Rect,
  gap: Int,
) -> Bool {
  require owner < figures.size

  fits_label(tag.box, figures[owner])
    and field.holds(tag.box)
    and is_clear(tag.box.shape(), owner, figures, max(gap, 5000))
}

spec fn fits_label(box: Rect, figure: Figure) -> Bool {
  box.right - box.left == 6000 * figure.piece.label.size - 2000 and box.bottom - box.top == 6500
}

spec fn is_clear(shape: Shape, owner: Size, figures: [Figure], distance: Int) -> Bool {
  every i, figure in figures {
    if i != owner and figure.bounds() returns bounds and figure.gap_to(shape) returns gap {
      gap >= distance or not shape.bounds().is_within(distance, bounds)
    }
  }
}

// No two labels run together, since there's 6 mm between them either across or down.
pub spec fn are_all_apart(tags: [Tag?]) -> Bool {
  every i in 0..tags.size {
    every j in 0..tags.size {
      if i != j and tags[i] is some(a) and tags[j] is some(b) {
        a.box.right + 6000 <= b.box.left
          or b.box.right + 6000 <= a.box.left
          or a.box.bottom + 6000 <= b.box.top
          or b.box.bottom + 6000 <= a.box.top
      }
    }
  }
}

// A tag for each figure, or none where there's no room.
pub fn place(figures: [Figure], field: Rect, gap: Int) -> List<Tag?> {
  claim result.size == figures.size
  claim every i, placed in result {
    if placed is some(tag) { is_well_placed(tag, i, figures, field, gap) }
  }

  claim are_all_apart(result)

  var search = Search {
    figures,
    bounds: figures.map(figure => figure.bounds()),
    field,
    gap: max(gap, clearance + favor),
    tags: List.filled(figures.size, none),
  }

  // Small things have the fewest places for a label, so they choose first.
  order = List.filled_by(figures.size, i => i).sorted_by(i => figures[i].width + figures[i].depth)
  for i in order {
    choices = candidates(figures[i], search.gap - favor)
    search.tags[i] = choices.first_where(tag => search.has_room(i, tag))
  }

  search.tags
}

// The places to try, with the best first: inside the figure, `near` it, and at the end of a leader.
fn candidates(figure: Figure, near: Int) -> List<Tag> {
  claim every tag in result { fits_label(tag.box, figure) }

  half = Point(braille.width(figure.piece.label.size) / 2, braille.height / 2)
  var found = List<Tag>()
  if box_inside(figure, half) is some(box) { found.push(Tag { box }) }

  edge = figure.parts().flat_map(anchors)
  found.append(edge.map(anchor => Tag { box: anchor.box_at(near, half) }))
  for length in leader_lengths {
    found.append(edge.map(anchor => anchor.tag_with_leader(length, half)))
  }

  found
}

fn box_around(center: Point, half: Point) -> Rect {
  Rect {
    left: center.x - half.x,
    top: center.y - half.y,
    right: center.x + half.x,
    bottom: center.y + half.y,
  }
}

fn box_inside(figure: Figure, half: Point) -> Rect? {
  hollow = try figure.hollow()
  box = box_around(hollow.bounds().center(), half)
  fits = box.shape().corners.all(corner => hollow.gap(Shape.line(corner, corner, 0)) <= -clearance)
  if fits { box } else { none }
}

// The middles of the sides come first, then the rest of each side, and last the corners.
fn anchors(shape: Shape) -> List<Anchor> {
  var found = List<Anchor>()
  for tenths in [5, 4, 6, 3, 7, 2, 8, 1, 9] {
    for (from, to) in shape.sides() {
      side = to.minus(from)
      outward = Direction.of(Point(side.y, -side.x)) else continue
      along = from.toward(to, tenths, 10)
      found.push(Anchor { point: along.plus(outward.times(F64(shape.radius))), outward })
    }
  }

  for degrees in [270, 0, 90, 180, 315, 45, 135, 225] {
    outward = Direction.at(F64(degrees))
    corner = shape.corners.max_by(point => geometry.nearest(outward.reach(point))) else continue
    found.push(Anchor { point: corner.plus(outward.times(F64(shape.radius))), outward })
  }

  found
}

// A box straight out from the anchor, which starts just over `distance` away, to allow for
// rounding.
fn Anchor.box_at(self, distance: Int, half: Point) -> Rect {
  to_center = @outward.x.abs() * F64(half.x) + @outward.y.abs() * F64(half.y)
  box_around(@point.plus(@outward.times(F64(distance + 10) + to_center)), half)
}

fn Anchor.tag_with_leader(self, length: Int, half: Point) -> Tag {
  end = @point.plus(@outward.times(F64(length)))
  Tag {
    box: @box_at(length + leader_thickness / 2 + clearance, half),
    leader: Shape.line(@point, end, leader_thickness),
  }
}

fn Search.has_room(self, owner: Size, tag: Tag) -> Bool {
  if not @field.holds(tag.box) { return false }
  box = tag.box.shape()

  // A place that's clear of one edge of a rug may be too near another.
  own = @figures[owner]
  if own.piece.kind.role == :floor and own.gap_to(box) < clearance { return false }

  @is_clear_of_others(owner, box, @gap)
    and (tag.leader.map(leader => @is_clear_of_others(owner, leader, leader_clearance)) else true)
    and @tags.all(placed => placed.map(other => are_apart(tag, other, @gap)) else true)
}

fn Search.is_clear_of_others(self, owner: Size, shape: Shape, distance: Int) -> Bool {
  claim if result { is_clear(shape, owner, @figures, distance) }

  area = shape.bounds()
  for i, figure in @figures {
    if i != owner and area.is_within(distance, @bounds[i]) and figure.gap_to(shape) < distance {
      return false
    }
  }

  true
}

fn are_apart(a: Tag, b: Tag, gap: Int) -> Bool {
  if a.box.is_within(max(gap, between_labels), b.box) { return false }
  if a.leader is some(line) and line.gap(b.box.shape()) < gap { return false }
  if b.leader is some(line) and line.gap(a.box.shape()) < gap { return false }
  (some(first), some(second)) = (a.leader, b.leader) else return true
  first.gap(second) >= leader_clearance
}
