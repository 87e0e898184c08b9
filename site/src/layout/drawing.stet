// The figures and their labels, with the rules that they always keep. A drawing starts with all
// that's on the floor. Things are then added one at a time, wherever things.stet finds room, and
// each is checked here as it goes in.
import ../geometry { Point, Rect, crosses, mm }
import ../set/piece { Piece }
import ../set/plan { Plan }
import ../set/scale { Scale }
import ./arrangement { are_in_order, farthest_move, keeps_order }
import ./axis { least_lead }
import ./crowding { tight_gap }
import ./figure { Figure }
import ./frame { Frame, fitting_scale }
import ./sides { is_swapped_by_moving, keeps_sides }
import ./spread { barriers, spread, stays_on_its_side }
import ./table_tags { Labeling, TagOption, have_room, options_beside, options_for_table, shortfall }
import ./tag_search
import ./tags { are_all_apart, is_well_placed }
import ./tucks { keeps_tucks }

// A thing starts with the lead that spreading keeps (see axis.stet). If it can't have room with
// that, it needs only this much to stay in order.
const barest_lead = 5

pub type Drawing {
  pub readonly figures: List<Figure>,
  pub readonly labeling: Labeling,
  pub readonly scale: Scale,
  pub readonly field: Rect,
  pub readonly gap: Int,
}
  claim @labeling.tags.size == @figures.size
  claim are_in_order(@figures) and keeps_sides(@figures, @scale) and keeps_tucks(@figures, @gap)
  claim every figure in @figures { figure.is_to_scale(@scale) and figure.is_near_home() }
  claim every figure in @figures { stays_on_its_side(figure, @figures, @scale) }
  claim every i, placed in @labeling.tags {
    if placed is some(tag) { is_well_placed(tag, i, @figures, @field, @gap) }
  }
  claim are_all_apart(@labeling.tags)
  claim every i, figure in @figures {
    if figure.piece.base is not none {
      stands_clear(figure, @figures[..i], @field, @gap) and @labeling.tags[i] is not none
    }
  }

// The thing is inside its table by the gap, is in the field, and crowds none of these figures.
pub spec fn stands_clear(thing: Figure, figures: [Figure], field: Rect, gap: Int) -> Bool {
  require gap <= Int.max_value()

  (every other in figures { tight_gap(other, thing, gap) is none })
    and if thing.outline() returns outline {
      field.holds(outline.bounds()) and any table in figures {
        is_its_table(table, thing.piece) and table.gap_inside(outline) >= gap
      }
    }
}

pub fn is_its_table(figure: Figure, thing: Piece) -> Bool {
  thing.base == figure.piece.id and figure.piece.kind is :table | :round_table
}

// Scales, spreads and labels the pieces that are on the floor.
pub fn Drawing.of_floor(plan: Plan) -> Drawing {
  proved require every piece in plan.pieces.all { piece.base is none }
  claim keeps_order(result.figures, plan.pieces.all)
  claim result.field == Frame.of(plan).field and result.gap == plan.gap * mm

  (field, gap) = (Frame.of(plan).field, plan.gap * mm)
  scale = fitting_scale(plan, field)
  figures = spread(plan.pieces.all, scale, field, gap)
  labeling = Labeling {
    tags: tag_search.place(figures, field, gap),
    options: List.filled(figures.size, []),
  }

  Drawing { figures, labeling, scale, field, gap }
}

// Whatever the earlier drawing has is still where it was, and still has a label if it had one.
pub spec fn Drawing.adds_to(self, earlier: Drawing) -> Bool {
  @scale == earlier.scale
    and @field == earlier.field
    and @gap == earlier.gap
    and earlier.figures.size <= @figures.size
    and (every i, figure in earlier.figures {
      identical(@figures[i], figure)
        and (earlier.labeling.tags[i] is none or @labeling.tags[i] is not none)
    })
}

// Finds where else a table's label could go, the first time that a thing needs room there.
pub fn Drawing.prepare_table(edit self, at: Size) {
  claim @adds_to(old self) and identical(@figures, old @figures)

  if @labeling.options[at].is_empty() and @labeling.tags[at] is some(tag) {
    @labeling.options[at] = options_for_table(at, tag, @figures, @field, @gap)
  }
}

// Where a thing's center can be without going too far, or passing another's.
pub fn Drawing.leeway(self, thing: Figure) -> Rect {
  @leeway_with(min(barest_lead, least_lead(@scale.per_cm)), thing)
}

// This is inside out if the things that are already drawn have left no room for the lead.
pub fn Drawing.leeway_with(self, lead: Int, thing: Figure) -> Rect {
  require lead >= 1
  claim geometry.spot(thing.home).grown(farthest_move).holds(result)
  claim every other in @figures { keeps_its_order(result, thing.piece, other) }

  var area = geometry.spot(thing.home).grown(farthest_move)
  for other in @figures {
    (right, forward) = (thing.piece.x - other.piece.x, other.piece.y - thing.piece.y)
    limit = other.pose.center.plus(Point(right * lead, forward * lead))
    if right >= 0 { area.left = max(area.left, limit.x) }
    if right <= 0 { area.right = min(area.right, limit.x) }
    if forward >= 0 { area.top = max(area.top, limit.y) }
    if forward <= 0 { area.bottom = min(area.bottom, limit.y) }
  }

  area
}

// Anywhere in the area, the thing would be in order with the other figure.
spec fn keeps_its_order(area: Rect, thing: Piece, other: Figure) -> Bool {
  (center, piece) = (other.pose.center, other.piece)
  (if thing.x > piece.x { area.left > center.x })
    and (if thing.x < piece.x { area.right < center.x })
    and (if thing.x == piece.x { center.x <= area.left and area.right <= center.x })
    and (if thing.y < piece.y { area.top > center.y })
    and (if thing.y > piece.y { area.bottom < center.y })
    and (if thing.y == piece.y { center.y <= area.top and area.bottom <= center.y })
}

// The drawing with the thing added where it is, if that breaks no rule.
pub fn Drawing.with_thing(self, thing: Figure, beside: [TagOption]) -> Drawing? {
  proved require thing.is_to_scale(@scale) and thing.piece.kind.is_thing()
  claim if result is some(next) {
    next.adds_to(self) and identical(next.figures, @figures + [thing])
  }

  if not @keeps_its_place(thing) or not @has_room_for(thing) { return none }
  options = beside.map(option => option.shifted(thing.shift()))
  labeling = try @labeling.with_thing(thing, options, @figures, @gap)
  figures = copy @figures + [thing]
  if not have_room(labeling.tags, figures, @field, @gap) { return none }
  prove every figure in @figures { stays_on_its_side(figure, figures, @scale) }
  prove stays_on_its_side(thing, figures, @scale)
  Drawing { ..self, figures, labeling }
}

fn Drawing.keeps_its_place(self, thing: Figure) -> Bool {
  proved require thing.piece.kind.is_thing()
  claim if result { thing.is_near_home() and are_in_order(@figures + [thing]) }
  claim if result { keeps_sides(@figures + [thing], @scale) }
  claim if result { stays_on_its_side(thing, @figures, @scale) }

  @leeway(thing).holds(geometry.spot(thing.pose.center))
    and not barriers(@figures, @scale).any(line => crosses(thing.home, thing.pose.center, line))
    and not @figures.any(other => is_swapped_by_moving(other, thing, @scale))
}

pub fn Drawing.has_room_for(self, thing: Figure) -> Bool {
  claim if result { stands_clear(thing, @figures, @field, @gap) }

  outline = thing.outline()
  @field.holds(outline.bounds())
    and @figures.any(it => is_its_table(it, thing.piece) and it.gap_inside(outline) >= @gap)
    and @figures.all(other => tight_gap(other, thing, @gap) is none)
}
