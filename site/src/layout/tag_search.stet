// Choosing a place for each piece's label, by the rules in tags.stet. A leader is *roomy* if it
// keeps the gap from every other piece and leader, and is otherwise *tight*.
import ../geometry { Rect }
import ./figure { Figure }
import ./tag_candidates { candidates }
import ./tags {
  Obstacles, Tag, are_all_apart, are_apart, are_leaders_apart, are_two_words, is_well_placed,
  least_leader_room,
}

// The places that have been given out so far.
type Search { obstacles: Obstacles, tags: List<Tag?> }
  claim @tags.size == @obstacles.figures.size and are_all_apart(@tags)
  claim every i, placed in @tags {
    if placed is some(tag) {
      is_well_placed(tag, i, @obstacles.figures, @obstacles.field, @obstacles.gap)
    }
  }

// A tag for each figure, or none where there's no room.
pub fn place(figures: [Figure], field: Rect, gap: Int) -> List<Tag?> {
  claim result.size == figures.size
  claim every i, placed in result {
    if placed is some(tag) { is_well_placed(tag, i, figures, field, gap) }
  }

  claim are_all_apart(result)

  var search = Search(figures, field, gap), roomier = Search(figures, field, gap)
  search.fill(least_leader_room)

  // That's the best there is, unless a tight leader would have had room on a sheet with no labels.
  everyone = List.filled_by(figures.size, i => i)
  if not everyone.any(i => search.is_tight(i) and roomier.roomy_place(i) is not none) {
    return search.tags
  }

  // Fewer leaders are tight if each takes its room from the start. But one that goes out of its way
  // may take another label's only place, and a tight label is better than none.
  roomier.fill(gap)
  if everyone.all(i => search.tags[i] is none or roomier.tags[i] is not none) { search = roomier }

  // This ends, since each move leaves one more label with room, and takes no other's room away.
  while search.loosen() { search.fill(gap) }
  search.tags
}

fn Search.new(figures: [Figure], field: Rect, gap: Int) -> Search {
  Search { obstacles: Obstacles(figures, field, gap), tags: List.filled(figures.size, none) }
}

// Gives each label that has no place the best that's left.
fn Search.fill(edit self, leader_room: Int) {
  claim identical(@obstacles, old @obstacles)

  // Small pieces have the fewest places for a label, so they choose first.
  sizes = @obstacles.figures.map(figure => figure.width + figure.depth)
  for i in List.filled_by(sizes.size, i => i).sorted_by(i => sizes[i]) {
    if @tags[i] is none { @tags[i] = @best_place(i, leader_room) }
  }
}

// Moves each tight leader's label to a place with room, if there is one. Returns whether any moved.
fn Search.loosen(edit self) -> Bool {
  claim identical(@obstacles, old @obstacles)

  var has_moved = false
  for i in 0..@tags.size {
    if @is_tight(i) and @roomy_place(i) is some(tag) { (@tags[i], has_moved) = (tag, true) }
  }

  has_moved
}

// The first free place whose leader, if it has one, has this much room. Failing that, it's the
// first free place of all.
fn Search.best_place(self, owner: Size, leader_room: Int) -> Tag? {
  require owner < @tags.size
  claim if result is some(tag) {
    is_well_placed(tag, owner, @obstacles.figures, @obstacles.field, @obstacles.gap)
      and @is_a_word_apart(owner, tag)
  }

  var tight: Tag? = none
  for tag in candidates(@obstacles.figures[owner], @obstacles.gap) {
    if not @obstacles.allow(owner, tag) or not @is_clear_of_labels(owner, tag) { continue }
    if @has_leader_room(owner, tag, leader_room) { return tag }
    if tight is none { tight = tag }
  }

  tight
}

fn Search.roomy_place(self, owner: Size) -> Tag? {
  tag = try @best_place(owner, @obstacles.gap)
  if @has_leader_room(owner, tag, @obstacles.gap) { tag } else { none }
}

fn Search.is_tight(self, owner: Size) -> Bool {
  @tags[owner] is some(tag) and not @has_leader_room(owner, tag, @obstacles.gap)
}

fn Search.has_leader_room(self, owner: Size, tag: Tag, room: Int) -> Bool {
  @obstacles.allow_leader(owner, tag, room) and @is_clear_of_leaders(owner, tag, room)
}

fn Search.is_clear_of_leaders(self, owner: Size, tag: Tag, room: Int) -> Bool {
  if tag.leader is none { return true }
  for i, placed in @tags {
    if i != owner and placed is some(other) and not are_leaders_apart(tag, other, room) {
      return false
    }
  }

  true
}

// Whether a place leaves the other labels their room, though its leader may be tight against
// theirs.
fn Search.is_clear_of_labels(self, owner: Size, tag: Tag) -> Bool {
  claim if result { @is_a_word_apart(owner, tag) }

  if not @is_clear_of_leaders(owner, tag, least_leader_room) { return false }
  for i, placed in @tags {
    if i != owner and placed is some(other) and not are_apart(tag, other, @obstacles.gap) {
      return false
    }
  }

  true
}

spec fn Search.is_a_word_apart(self, owner: Size, tag: Tag) -> Bool {
  every i, placed in @tags {
    if i != owner and placed is some(other) { are_two_words(tag.box, other.box) }
  }
}
