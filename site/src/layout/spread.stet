// Easing crowded furniture apart. This is a search that may not find room, even where there is
// some. Whatever it tries, the Arrangement keeps the order of the centers and the sides of tucked
// pieces, and a round is passed over if it has left anything on the wrong side of something else.
import ../geometry { Point, Rect, Shape, crosses }
import ../set/piece { Piece }
import ../set/scale { Scale }
import ./arrangement { Arrangement, keeps_order }
import ./crowding { Crowding }
import ./figure { Figure }
import ./pushes
import ./sides { have_any_swapped, keeps_sides }
import ./tucks { have_any_strayed, keeps_tucks }

const most_rounds = 60

// A heap of furniture has thousands of crowded pairs, and every round for all of them takes
// seconds.
const most_pushes = 8000

// Each push goes a little too far, or a row of chairs would only ever get nearer to having room.
const overshoot = 200

pub fn spread(pieces: [Piece], scale: Scale, field: Rect, gap: Int) -> List<Figure> {
  claim keeps_order(result, pieces) and keeps_sides(result, scale) and keeps_tucks(result, gap)
  claim every figure in result { figure.is_to_scale(scale) and figure.is_near_home() }
  claim every figure in result { stays_on_its_side(figure, result, scale) }

  var arrangement = Arrangement(pieces, scale, field, gap)
  var best = arrangement.figures(), least_trouble: (Int, Int)? = none, pushes_left = most_pushes
  for _ in 0..most_rounds {
    figures = arrangement.figures()
    crowded = crowding.find(figures, gap)
    trouble = (crowded.size, crowded.sum(pair => gap - pair.gap))
    if (least_trouble.map(least => trouble < least) else true)
        and not crosses_a_barrier(figures, scale)
        and not have_any_swapped(figures, scale)
        and not have_any_strayed(figures, gap) {
      (best, least_trouble) = (figures, trouble)
    }

    if pushes_left <= 0 or not ease_all(edit arrangement, crowded, gap) { break }
    pushes_left -= crowded.size
  }

  best
}

// The way from its true place to where it's drawn leads through no wall, curtain or stage edge, and
// on or off no rug or platform.
pub spec fn stays_on_its_side(figure: Figure, figures: [Figure], scale: Scale) -> Bool {
  figure.pose.center == figure.home or every other in figures {
    if other.piece.kind is :wall | :curtain | :edge | :rug | :platform {
      every line in other.barriers(scale) { not crosses(figure.home, figure.pose.center, line) }
    }
  }
}

// Whether anything has been moved through a wall or a curtain, or on or off a rug or a platform.
fn crosses_a_barrier(figures: [Figure], scale: Scale) -> Bool {
  claim result or every figure in figures { stays_on_its_side(figure, figures, scale) }

  lines = barriers(figures, scale)
  figures.any(figure => lines.any(line => crosses(figure.home, figure.pose.center, line)))
}

pub fn barriers(figures: [Figure], scale: Scale) -> List<Shape> {
  figures
    .filter(figure => figure.piece.kind.role.is_barrier)
    .flat_map(figure => figure.barriers(scale))
}

// Returns whether anything moved.
fn ease_all(edit arrangement: Arrangement, crowded: [Crowding], gap: Int) -> Bool {
  claim arrangement.pieces == old arrangement.pieces and arrangement.scale == old arrangement.scale

  // Each pair has the one that can move first. Fixed pieces have the last word.
  is_fixed = arrangement.pieces.map(piece => not piece.is_movable())
  pairs = crowded.map(pair => if is_fixed[pair.first] {
    (pair.second, pair.first)
  } else {
    (pair.first, pair.second)
  })

  var has_moved = false
  for (mover, other) in pairs.sorted_by(pair => is_fixed[pair.1]) {
    if not is_fixed[mover] and ease(edit arrangement, mover, other, gap) { has_moved = true }
  }

  has_moved
}

// Takes the shortest way apart that isn't blocked, and returns whether there was one.
fn ease(edit arrangement: Arrangement, mover: Size, other: Size, gap: Int) -> Bool {
  claim arrangement.pieces == old arrangement.pieces and arrangement.scale == old arrangement.scale

  obstacle = arrangement.figure(other)
  var has_moved = false
  for i, part in obstacle.parts() {
    figure = arrangement.figure(mover)
    if part.gap(figure.outline()) >= gap { continue }
    for step in pushes.clear_of(figure, obstacle, i, gap + overshoot, arrangement.scale) {
      if separate(edit arrangement, mover, other, step) {
        has_moved = true
        break
      }
    }
  }

  has_moved
}

// The two share the step, unless one is blocked and the other has to go the rest of the way.
fn separate(edit arrangement: Arrangement, mover: Size, other: Size, step: Point) -> Bool {
  claim arrangement.pieces == old arrangement.pieces and arrangement.scale == old arrangement.scale

  var gained = arrangement.shove(mover, Point(step.x / 2, step.y / 2))
  gained = gained.minus(arrangement.shove(other, gained.minus(step)))
  gained = gained.plus(arrangement.shove(mover, step.minus(gained)))
  gained != Point(0, 0)
}
