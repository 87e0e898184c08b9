// Drawing things on their tables, once everything on the floor has its place and its label. No
// figure that's already drawn is moved, so a thing that has no room is left off.
import ../geometry { Point, Rect, crosses, mm }
import ../set/piece { Piece }
import ./arrangement { farthest_move }
import ./axis { least_lead }
import ./crowding { tight_gap }
import ./figure { Figure }
import ./frame { Scale }
import ./sides { is_swapped_by_moving }
import ./spots
import ./spread { barriers }
import ./table_tags { Labeling, Place, places_beside, places_for_table, shortfall }
import ./tags { Tag, have_room }

// How far to go before trying again, when there's no telling how far would help.
const blind_step = 2 * mm

pub type Drawing {
  pub readonly figures: List<Figure>,
  pub readonly labeling: Labeling,
  pub readonly scale: Scale,
  pub readonly field: Rect,
  pub readonly gap: Int,
}

pub fn Drawing.new(
  figures: [Figure],
  placed: [Tag?],
  scale: Scale,
  field: Rect,
  gap: Int,
) -> Drawing {
  labeling = Labeling { tags: placed, places: List.filled(placed.size, []) }
  Drawing { figures, labeling, scale, field, gap }
}

// Draws a thing on its base if that's a table with room for it, and returns whether it was.
pub fn Drawing.add(edit self, piece: Piece) -> Bool {
  at = @figures.find_where(
    it => piece.base == it.piece.id and it.piece.kind is :table | :round_table
  ) else return false
  if @labeling.places[at].is_empty() and @labeling.tags[at] is some(tag) {
    @labeling.places[at] = places_for_table(at, tag, @figures, @field, @gap)
  }

  (thing, labeling) = @find_room(Figure.of(piece, @scale), @figures[at]) else return false
  @figures.push(thing)
  @labeling = labeling
  true
}

// A thing goes with its table, and then shifts within it by as little as gives it room.
fn Drawing.find_room(self, unmoved: Figure, table: Figure) -> (Figure, Labeling)? {
  beside = places_beside(unmoved, @gap)
  neighbors = @figures.filter(it => it.bounds().is_within(@gap, table.bounds()))
  var found: (Figure, Labeling)? = none
  _ = spots.nearest(@leeway(unmoved), unmoved.home.plus(table.shift()), spot => {
    thing = unmoved.moved_to(spot)
    lack = shortfall(thing.outline(), thing.piece, @gap, neighbors)
    if lack > 0 { return lack }

    places = beside.map(place => place.shifted(thing.shift()))
    label_lack = places.map(place => place.shortfall(thing.piece, neighbors)).min() else 0
    if label_lack > 0 { return label_lack }

    found = (thing, @labeling_with(thing, table, places) else return blind_step)
    0
  })

  found
}

// Where a thing's center can be without going too far, or coming too near to passing another's.
fn Drawing.leeway(self, thing: Figure) -> Rect {
  lead = least_lead(@scale.per_cm)
  var area = geometry.spot(thing.home).grown(farthest_move)
  for other in @figures {
    (right, forward) = (thing.piece.x - other.piece.x, other.piece.y - thing.piece.y)
    limit = other.pose.center.plus(Point(right * lead, forward * lead))
    if right >= 0 { area.left = max(area.left, limit.x) }
    if right <= 0 { area.right = min(area.right, limit.x) }
    if forward >= 0 { area.top = max(area.top, limit.y) }
    if forward <= 0 { area.bottom = min(area.bottom, limit.y) }
  }

  area
}

// The labels with the thing drawn where it is, if that breaks no rule.
fn Drawing.labeling_with(self, thing: Figure, table: Figure, beside: [Place]) -> Labeling? {
  if not @can_take(thing, table) { return none }
  labeling = try @labeling.with_thing(thing, beside, @figures, @gap)
  if have_room(labeling.tags, @figures + [thing], @field, @gap) { labeling } else { none }
}

fn Drawing.can_take(self, thing: Figure, table: Figure) -> Bool {
  outline = thing.outline()
  table.gap_inside(outline) >= @gap
    and @field.holds(outline.bounds())
    and not barriers(@figures, @scale).any(line => crosses(thing.home, thing.pose.center, line))
    and @figures.all(other => {
      tight_gap(other, thing, @gap) is none and not is_swapped_by_moving(other, thing, @scale)
    })
}
