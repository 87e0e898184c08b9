// The labels on a table that has things drawn on it. To make room for another thing, each of them
// may move to another of its options, but none is given up. Any other label stays where it is.
import ../braille
import ../geometry { Point, Rect, Shape }
import ../set/piece { Piece }
import ./figure { Figure }
import ./tag_candidates { candidates }
import ./tags {
  Obstacles, Tag, are_all_apart, are_apart, are_leaders_apart, between_labels, clearance, favor,
  is_well_placed, label_room,
}

// A tag that a label on a table could have. `room` is how far other pieces then have to stay from
// the label, so that it's nearest to its own ink.
pub data TagOption { tag: Tag, room: Int }

// For each figure, its tag and the options that are left for it, with the best first.
pub data Labeling { tags: List<Tag?>, options: List<List<TagOption>> }

// How far a piece's outline or label would have to move, at the least, to be `room` from the other
// pieces. It's 0 if it has that room already.
pub fn shortfall(shape: Shape, owner: Piece, room: Int, figures: [Figure]) -> Int {
  area = shape.bounds()
  for figure in figures {
    if figure.piece.id == owner.id { continue }
    if owner.base != figure.piece.id and not area.is_within(room, figure.bounds()) { continue }
    gap = figure.gap_for(owner, shape)
    if gap < room { return room - gap }
  }

  0
}

fn TagOption.new(tag: Tag, from_own_ink: Int, gap: Int) -> TagOption {
  TagOption { tag, room: max(label_room(gap), from_own_ink + favor) }
}

pub fn TagOption.shortfall(self, owner: Piece, figures: [Figure]) -> Int {
  shortfall(@tag.box.shape(), owner, @room, figures)
}

pub fn TagOption.shifted(self, step: Point) -> TagOption {
  TagOption { ..self, tag: Tag { box: @tag.box.shifted(step) } }
}

pub fn options_beside(thing: Figure, gap: Int) -> List<TagOption> {
  ink = if thing.piece.kind == :plant { thing.spokes() } else { thing.parts() }
  without_leaders(candidates(thing, gap)).map(tag => {
    from_ink = ink.map(part => part.gap(tag.box.shape())).min() else panic("a thing has ink")
    TagOption(tag, from_ink, gap)
  })
}

// A table's label that's in its middle may go beside it, just inside its edge, or on a leader.
pub fn options_for_table(
  owner: Size,
  current: Tag,
  figures: [Figure],
  field: Rect,
  gap: Int,
) -> List<TagOption> {
  table = figures[owner]
  if table.gap_inside(current.box.shape()) < 0 { return [TagOption(current, 0, gap)] }
  (round_it, obstacles) = (candidates(table, gap), Obstacles(figures, field, gap))
  free = round_it.filter(tag => {
    obstacles.allow(owner, tag) and obstacles.allow_leader(owner, tag, gap)
  })

  inside = without_leaders(round_it).filter_map(tag => pulled_inside(tag.box, table))
  (free + inside)
    .sorted_by(tag => tag.leader is not none)
    .map(tag => TagOption(tag, table.gap_inside(tag.box.shape()), gap))
    .filter(it => it.shortfall(table.piece, figures) == 0)
}

fn without_leaders(tags: [Tag]) -> List<Tag> { tags.filter(tag => tag.leader is none) }

// The box, moved toward a table's center until it's clear of the edge.
fn pulled_inside(box: Rect, table: Figure) -> Tag? {
  for percent in 0..100 {
    moved = box.shifted(Point(0, 0).toward(table.pose.center.minus(box.center()), percent, 100))
    if table.gap_inside(moved.shape()) >= clearance { return Tag { box: moved } }
  }

  none
}

// The labels once a thing has been added to the figures, if its own can have one of the options
// `beside` it and no other is lost.
pub fn Labeling.with_thing(
  self,
  thing: Figure,
  beside: [TagOption],
  figures: [Figure],
  gap: Int,
) -> Labeling? {
  claim if result is some(next) {
    next.tags.size == @tags.size + 1
      and next.tags[@tags.size] is not none
      and (every i, tag in @tags { tag is none or next.tags[i] is not none })
  }

  var options = copy @options, kept = copy @tags
  for i, figure in figures {
    tag = @tags[i] else continue
    if (figure.piece.base else figure.piece.id) != thing.piece.base { continue }
    options[i].retain(it => it.shortfall(figure.piece, [thing]) == 0)
    if options[i].is_empty() { return none }
    if not options[i].any(it => it.tag == tag) { kept[i] = none }
  }

  own = beside.filter(it => it.shortfall(thing.piece, figures) == 0)
  for option in own {
    var placed = kept.map(tag => if is_in_the_way(tag, option, gap) { none } else { tag })
    placed.push(option.tag)
    if @give_back(edit placed, options, gap) {
      return Labeling { tags: placed, options: options + [own] }
    }
  }

  none
}

// Finds another place for each label that has been taken off, and returns whether they all got one.
fn Labeling.give_back(self, edit placed: List<Tag?>, options: [List<TagOption>], gap: Int) -> Bool {
  require placed.size > @tags.size
  claim placed.size == old placed.size
  claim every i in 0..placed.size { (old placed)[i] is none or placed[i] is not none }
  claim if result {
    every i, tag in @tags { tag is none or placed[i] is not none }
  }

  for i, earlier in @tags {
    if earlier is none or placed[i] is not none { continue }
    free = options[i].first_where(it => not placed.any(tag => is_in_the_way(tag, it, gap)))
      else return false
    placed[i] = free.tag
  }

  true
}

// No leader is made tight for a thing's sake, so two that are nearer than the gap count too.
fn is_in_the_way(placed: Tag?, wanted: TagOption, gap: Int) -> Bool {
  tag = placed else return false
  bounds(tag).is_within(max(gap, between_labels), bounds(wanted.tag))
    and not (are_apart(tag, wanted.tag, gap) and are_leaders_apart(tag, wanted.tag, gap))
}

fn bounds(tag: Tag) -> Rect { tag.box.joined(tag.leader?.bounds() else tag.box) }

// Whether all the labels keep the rules in tags.stet. Nothing above is proved to, so the drawing's
// claims rest on this check.
pub fn have_room(tags: [Tag?], figures: [Figure], field: Rect, gap: Int) -> Bool {
  require tags.size == figures.size
  claim if result {
    every i, placed in tags {
      if placed is some(tag) { is_well_placed(tag, i, figures, field, gap) }
    }
  }

  claim if result { are_all_apart(tags) }

  obstacles = Obstacles(figures, field, gap)
  for i, placed in tags {
    tag = placed else continue
    (box, cells) = (tag.box, figures[i].piece.label.size)
    if box.width() != braille.width(cells) or box.height() != braille.height { return false }
    if not field.holds(box) or not obstacles.are_clear_of(i, box.shape(), label_room(gap)) {
      return false
    }

    if tags[..i].any(it => it is some(other) and box.is_within(between_labels, other.box)) {
      return false
    }
  }

  true
}
