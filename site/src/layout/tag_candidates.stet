// The places that a label could have round its own piece, whatever else is on the drawing.
import ../braille
import ../geometry { Direction, Point, Rect, Shape, mm }
import ./figure { Figure }
import ./tags { Tag, clearance, favor, fits_label, label_room, leader_thickness }

const leader_lengths = [9 * mm, 16 * mm, 24 * mm]

// A point on the edge of a figure, and a direction that leads away from it.
data Anchor { point: Point, outward: Direction }

// The places to try, with the best first: inside the figure, beside it, and at the end of a leader.
pub fn candidates(figure: Figure, gap: Int) -> List<Tag> {
  claim every tag in result { fits_label(tag.box, figure) }

  half = Point(braille.width(figure.piece.label.size) / 2, braille.height / 2)
  var found = List<Tag>()
  if box_inside(figure, half) is some(box) { found.push(Tag { box }) }

  (edge, near) = (figure.parts().flat_map(anchors), label_room(gap) - favor)
  found.append(edge.map(anchor => Tag { box: anchor.box_at(near, half) }))
  for length in leader_lengths {
    found.append(edge.map(anchor => anchor.tag_with_leader(length, half)))
  }

  found
}

fn box_around(center: Point, half: Point) -> Rect {
  Rect {
    left: center.x - half.x,
    top: center.y - half.y,
    right: center.x + half.x,
    bottom: center.y + half.y,
  }
}

fn box_inside(figure: Figure, half: Point) -> Rect? {
  hollow = try figure.hollow()
  box = box_around(hollow.bounds().center(), half)
  fits = box.shape().corners.all(corner => hollow.gap(Shape.line(corner, corner, 0)) <= -clearance)
  if fits { box } else { none }
}

// The middles of the sides come first, then the rest of each side, and last the corners.
fn anchors(shape: Shape) -> List<Anchor> {
  var found = List<Anchor>()
  for tenths in [5, 4, 6, 3, 7, 2, 8, 1, 9] {
    for (from, to) in shape.sides() {
      side = to.minus(from)
      outward = Direction.of(Point(side.y, -side.x)) else continue
      along = from.toward(to, tenths, 10)
      found.push(Anchor { point: along.plus(outward.times(F64(shape.radius))), outward })
    }
  }

  for degrees in [270, 0, 90, 180, 315, 45, 135, 225] {
    outward = Direction.at(F64(degrees))
    corner = shape.corners.max_by(point => geometry.nearest(outward.reach(point))) else continue
    found.push(Anchor { point: corner.plus(outward.times(F64(shape.radius))), outward })
  }

  found
}

// A box straight out from the anchor, which starts just over `distance` away, to allow for
// rounding.
fn Anchor.box_at(self, distance: Int, half: Point) -> Rect {
  to_center = @outward.x.abs() * F64(half.x) + @outward.y.abs() * F64(half.y)
  box_around(@point.plus(@outward.times(F64(distance + 10) + to_center)), half)
}

fn Anchor.tag_with_leader(self, length: Int, half: Point) -> Tag {
  end = @point.plus(@outward.times(F64(length)))
  Tag {
    box: @box_at(length + leader_thickness / 2 + clearance, half),
    leader: Shape.line(@point, end, leader_thickness),
  }
}
