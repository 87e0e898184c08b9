// Finding a place on the drawing for each piece's label.
import ../braille
import ../geometry { Rect, Shape, mm }
import ./figure { Figure }
import ./tag_candidates { candidates }

pub const leader_thickness = 400

// Braille can't be read if anything is raised closer to it than this.
pub const clearance = 3 * mm

// A label is at least this much nearer to its own piece than to any other, so it's clear whose it
// is.
pub const favor = 2 * mm

// Labels that were any closer would read as one word.
const between_labels = 6 * mm

// A leader that can't have a fingertip's room may come this near to a piece or to another leader.
const leader_clearance = 2 * mm

// A label's place. One that can't be beside its piece has a thin line that leads there.
pub data Tag { box: Rect, leader: Shape? = none }

// `gap` is the room for a label's braille, which can be more than its leader needs.
type Search { figures: [Figure], bounds: List<Rect>, field: Rect, gap: Int, tags: List<Tag?> }
  claim @bounds == @figures.map(figure => figure.bounds()) and @tags.size == @figures.size
  claim every i, placed in @tags {
    if placed is some(tag) { is_well_placed(tag, i, @figures, @field, @gap) }
  }
  claim @gap >= 5000 and are_all_apart(@tags)

// The box is the size of its label's braille, in the field, and both 5 mm and a fingertip from
// every other piece. A thing's label is that far inside its table.
pub spec fn is_well_placed(
  tag: Tag,
  owner: Size,
  figures: [Figure],
  field: Rect,
  gap: Int,
) -> Bool {
  require owner < figures.size and gap <= Int.max_value()

  fits_label(tag.box, figures[owner])
    and field.holds(tag.box)
    and is_clear(tag.box.shape(), owner, figures, max(gap, 5000))
}

pub spec fn fits_label(box: Rect, figure: Figure) -> Bool {
  box.right - box.left == 6000 * figure.piece.label.size - 2000 and box.bottom - box.top == 6500
}

spec fn is_clear(shape: Shape, owner: Size, figures: [Figure], distance: Int) -> Bool {
  require owner < figures.size

  every i, figure in figures {
    if i != owner
        and figure.bounds() returns bounds
        and figure.gap_for(figures[owner].piece, shape) returns gap {
      gap >= distance
        or not (figures[owner].piece.base == figure.piece.id
          or shape.bounds().is_within(distance, bounds))
    }
  }
}

// No two labels run together, since there's 6 mm between them either across or down.
pub spec fn are_all_apart(tags: [Tag?]) -> Bool {
  every i in 0..tags.size {
    every j in 0..tags.size {
      if i != j and tags[i] is some(a) and tags[j] is some(b) { are_two_words(a.box, b.box) }
    }
  }
}

spec fn are_two_words(a: Rect, b: Rect) -> Bool {
  a.right + 6000 <= b.left
    or b.right + 6000 <= a.left
    or a.bottom + 6000 <= b.top
    or b.bottom + 6000 <= a.top
}

// A tag for each figure, or none where there's no room.
pub fn place(figures: [Figure], field: Rect, gap: Int) -> List<Tag?> {
  claim result.size == figures.size
  claim every i, placed in result {
    if placed is some(tag) { is_well_placed(tag, i, figures, field, gap) }
  }

  claim are_all_apart(result)

  var search = Search(figures, field, gap), roomier = Search(figures, field, gap)
  search.fill(leader_clearance)

  // That's the best there is, unless a tight leader would have had room on a sheet with no labels.
  everyone = List.filled_by(figures.size, i => i)
  if not everyone.any(i => search.is_tight(i, gap) and roomier.roomy_place(i, gap) is not none) {
    return search.tags
  }

  // Fewer leaders are tight if each takes its room from the start. But one that goes out of its way
  // may take another label's only place, and a tight label is better than none.
  roomier.fill(gap)
  if everyone.all(i => search.tags[i] is none or roomier.tags[i] is not none) { search = roomier }

  // This ends, since each move leaves one more label with room, and takes no other's room away.
  while search.loosen(gap) { search.fill(gap) }
  search.tags
}

// Whether labels that were placed some other way have the room that `place` would give them.
pub fn have_room(tags: [Tag?], figures: [Figure], field: Rect, gap: Int) -> Bool {
  require tags.size == figures.size
  claim if result {
    every i, placed in tags {
      if placed is some(tag) { is_well_placed(tag, i, figures, field, gap) }
    }
  }

  claim if result { are_all_apart(tags) }

  search = Search(figures, field, gap)
  for i, placed in tags {
    tag = placed else continue
    (box, cells) = (tag.box, figures[i].piece.label.size)
    if box.width() != braille.width(cells) or box.height() != braille.height { return false }
    if not field.holds(box) or not search.is_clear_of_others(i, box.shape(), search.gap) {
      return false
    }

    if tags[..i].any(it => it is some(other) and box.is_within(between_labels, other.box)) {
      return false
    }
  }

  true
}

// How far a label keeps from the other pieces.
pub fn label_room(gap: Int) -> Int { max(gap, clearance + favor) }

// The places that a label could have on a sheet with no other labels, and without a tight leader.
pub fn free_places(owner: Size, figures: [Figure], field: Rect, gap: Int) -> List<Tag> {
  search = Search(figures, field, gap)
  candidates(figures[owner], gap)
    .filter(tag => search.is_allowed(owner, tag) and search.is_roomy(owner, tag, gap))
}

// The places for a label that need no leader, whatever else is there.
pub fn near_places(figure: Figure, gap: Int) -> List<Tag> {
  candidates(figure, gap).filter(tag => tag.leader is none)
}

// Whether two labels can both have their places, with neither one's leader tight against the
// other's.
pub fn can_share(a: Tag, b: Tag, gap: Int) -> Bool {
  if not a.bounds().is_within(max(gap, between_labels), b.bounds()) { return true }
  are_apart(a, b, label_room(gap))
    and not (a.leader is some(line) and b.leader is some(other) and line.gap(other) < gap)
}

fn Tag.bounds(self) -> Rect { @box.joined(@leader?.bounds() else @box) }

fn Search.new(figures: [Figure], field: Rect, gap: Int) -> Search {
  Search {
    figures,
    bounds: figures.map(figure => figure.bounds()),
    field,
    gap: label_room(gap),
    tags: List.filled(figures.size, none),
  }
}

// Gives each label that has no place the best that's left, and a tight one only as a last resort.
fn Search.fill(edit self, leader_gap: Int) {
  claim identical(@figures, old @figures) and @field == old @field and @gap == old @gap

  // Small things have the fewest places for a label, so they choose first.
  order =
    List.filled_by(@figures.size, i => i).sorted_by(i => @figures[i].width + @figures[i].depth)
  for i in order {
    if @tags[i] is none { @tags[i] = @best_place(i, leader_gap) }
  }
}

// Moves each tight leader's label to a place with room, if there is one. Returns whether any moved.
fn Search.loosen(edit self, leader_gap: Int) -> Bool {
  claim identical(@figures, old @figures) and @field == old @field and @gap == old @gap

  var has_moved = false
  for i in 0..@figures.size {
    if @is_tight(i, leader_gap) and @roomy_place(i, leader_gap) is some(tag) {
      (@tags[i], has_moved) = (tag, true)
    }
  }

  has_moved
}

spec fn Search.can_take(self, owner: Size, tag: Tag) -> Bool {
  require owner < @figures.size

  is_well_placed(tag, owner, @figures, @field, @gap)
    and (every i, placed in @tags {
      if i != owner and placed is some(other) { are_two_words(tag.box, other.box) }
    })
}

fn Search.best_place(self, owner: Size, leader_gap: Int) -> Tag? {
  require owner < @figures.size
  claim if result is some(tag) { @can_take(owner, tag) }

  var tight: Tag? = none
  for tag in candidates(@figures[owner], @gap) {
    if not @is_allowed(owner, tag) { continue }
    if @is_roomy(owner, tag, leader_gap) { return tag }
    if tight is none { tight = tag }
  }

  tight
}

fn Search.roomy_place(self, owner: Size, leader_gap: Int) -> Tag? {
  tag = try @best_place(owner, leader_gap)
  if @is_roomy(owner, tag, leader_gap) { tag } else { none }
}

fn Search.is_tight(self, owner: Size, leader_gap: Int) -> Bool {
  @tags[owner] is some(tag) and not @is_roomy(owner, tag, leader_gap)
}

fn Search.is_roomy(self, owner: Size, tag: Tag, leader_gap: Int) -> Bool {
  line = tag.leader else return true
  if not @is_clear_of_others(owner, line, leader_gap) { return false }
  for i, placed in @tags {
    if i != owner and placed?.leader is some(other) and line.gap(other) < leader_gap {
      return false
    }
  }

  true
}

fn Search.is_allowed(self, owner: Size, tag: Tag) -> Bool {
  require owner < @figures.size
  claim if result and fits_label(tag.box, @figures[owner]) { @can_take(owner, tag) }

  if not @field.holds(tag.box) { return false }
  box = tag.box.shape()

  // A place that's clear of one edge of a rug may be too near another.
  own = @figures[owner]
  if own.piece.kind.role == :floor and own.gap_to(box) < clearance { return false }

  if not @is_clear_of_others(owner, box, @gap) { return false }
  if not @is_roomy(owner, tag, leader_clearance) { return false }
  for i, placed in @tags {
    if i != owner and placed is some(other) and not are_apart(tag, other, @gap) { return false }
  }

  true
}

fn Search.is_clear_of_others(self, owner: Size, shape: Shape, distance: Int) -> Bool {
  require owner < @figures.size
  claim if result { is_clear(shape, owner, @figures, distance) }

  area = shape.bounds()
  piece = @figures[owner].piece
  for i, figure in @figures {
    is_near = area.is_within(distance, @bounds[i]) or piece.base == figure.piece.id
    if i != owner and is_near and figure.gap_for(piece, shape) < distance { return false }
  }

  true
}

fn are_apart(a: Tag, b: Tag, gap: Int) -> Bool {
  if a.box.is_within(max(gap, between_labels), b.box) { return false }
  if a.leader is some(line) and line.gap(b.box.shape()) < gap { return false }
  not (b.leader is some(line) and line.gap(a.box.shape()) < gap)
}
