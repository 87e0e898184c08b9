// A tag is the place of a braille label on the drawing, and these are the rules for one.
// tag_candidates.stet makes the places to try, and tag_search.stet chooses among them. In all
// three, `gap` is the gap that was chosen for a fingertip.
import ../geometry { Rect, Shape, mm }
import ./figure { Figure }

pub const leader_thickness = 400

// Braille can't be read if anything is raised closer to it than this.
pub const clearance = 3 * mm

// A label is at least this much nearer to its own piece than to any other, so it's clear whose it
// is.
pub const favor = 2 * mm

// Labels that were any closer would read as one word.
pub const between_labels = 6 * mm

// A leader that can't have the gap may come this near to a piece or to another leader.
pub const least_leader_room = 2 * mm

// A label that can't be beside its piece has a leader, which is a thin line that leads there.
pub data Tag { box: Rect, leader: Shape? = none }

// The box is the size of its label's braille, in the field, and both 5 mm and a fingertip from
// every other piece. A thing's label is that far inside its table.
pub spec fn is_well_placed(
  tag: Tag,
  owner: Size,
  figures: [Figure],
  field: Rect,
  gap: Int,
) -> Bool {
  require owner < figures.size and gap <= Int.max_value()

  fits_label(tag.box, figures[owner])
    and field.holds(tag.box)
    and is_clear(tag.box.shape(), owner, figures, max(gap, 5000))
}

pub spec fn fits_label(box: Rect, figure: Figure) -> Bool {
  box.right - box.left == 6000 * figure.piece.label.size - 2000 and box.bottom - box.top == 6500
}

spec fn is_clear(shape: Shape, owner: Size, figures: [Figure], distance: Int) -> Bool {
  require owner < figures.size

  every i, figure in figures {
    if i != owner
        and figure.bounds() returns bounds
        and figure.gap_for(figures[owner].piece, shape) returns gap {
      gap >= distance
        or not (figures[owner].piece.base == figure.piece.id
          or shape.bounds().is_within(distance, bounds))
    }
  }
}

// No two labels run together, since there's 6 mm between them either across or down.
pub spec fn are_all_apart(tags: [Tag?]) -> Bool {
  every i in 0..tags.size {
    every j in 0..tags.size {
      if i != j and tags[i] is some(a) and tags[j] is some(b) { are_two_words(a.box, b.box) }
    }
  }
}

pub spec fn are_two_words(a: Rect, b: Rect) -> Bool {
  a.right + 6000 <= b.left
    or b.right + 6000 <= a.left
    or a.bottom + 6000 <= b.top
    or b.bottom + 6000 <= a.top
}

// How far a label keeps from the other pieces, and from their leaders.
pub fn label_room(gap: Int) -> Int { max(gap, clearance + favor) }

// Whether each of two labels has its room from the other, and from the other's leader.
pub fn are_apart(a: Tag, b: Tag, gap: Int) -> Bool {
  room = label_room(gap)
  if a.box.is_within(max(room, between_labels), b.box) { return false }
  if a.leader is some(line) and line.gap(b.box.shape()) < room { return false }
  not (b.leader is some(line) and line.gap(a.box.shape()) < room)
}

pub fn are_leaders_apart(a: Tag, b: Tag, leader_room: Int) -> Bool {
  not (a.leader is some(line) and b.leader is some(other) and line.gap(other) < leader_room)
}

// All that's in a label's way but other labels. `bounds` has each figure's, worked out just once.
pub type Obstacles {
  pub readonly figures: [Figure],
  pub readonly field: Rect,
  pub readonly gap: Int,
  bounds: List<Rect>,
}
  claim @bounds == @figures.map(figure => figure.bounds())

pub fn Obstacles.new(figures: [Figure], field: Rect, gap: Int) -> Obstacles {
  Obstacles { figures, field, gap, bounds: figures.map(figure => figure.bounds()) }
}

// Whether the owner's label could have this place on a drawing with no other labels, though its
// leader might be tight.
pub fn Obstacles.allow(self, owner: Size, tag: Tag) -> Bool {
  require owner < @figures.size
  claim if result and fits_label(tag.box, @figures[owner]) {
    is_well_placed(tag, owner, @figures, @field, @gap)
  }

  if not @field.holds(tag.box) { return false }
  box = tag.box.shape()

  // A place that's clear of one edge of a rug may be too near another.
  own = @figures[owner]
  if own.piece.kind.role == :zone and own.gap_to(box) < clearance { return false }

  @are_clear_of(owner, box, label_room(@gap)) and @allow_leader(owner, tag, least_leader_room)
}

pub fn Obstacles.allow_leader(self, owner: Size, tag: Tag, leader_room: Int) -> Bool {
  line = tag.leader else return true
  @are_clear_of(owner, line, leader_room)
}

// Whether every figure but the owner is this far from its label or its leader.
pub fn Obstacles.are_clear_of(self, owner: Size, shape: Shape, distance: Int) -> Bool {
  require owner < @figures.size
  claim if result { is_clear(shape, owner, @figures, distance) }

  area = shape.bounds()
  piece = @figures[owner].piece
  for i, figure in @figures {
    is_near = area.is_within(distance, @bounds[i]) or piece.base == figure.piece.id
    if i != owner and is_near and figure.gap_for(piece, shape) < distance { return false }
  }

  true
}
