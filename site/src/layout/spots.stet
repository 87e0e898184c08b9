// Searching an area for the nearest spot that will do, without trying every spot in it.
import ../geometry { Point, Rect }

// Room that's narrower than this may be missed.
const finest = 100

// `try_spot` returns 0 if a spot will do, and otherwise how far from it no other will. The spots
// are tried with the nearest to `wanted` first.
pub fn nearest(area: Rect, wanted: Point, try_spot: fn(Point) -> Int) -> Point? {
  var parts = Heap<(Int, Rect)>()
  parts.push((0, area), (a, b) => a.0 < b.0)
  while parts.pop((a, b) => a.0 < b.0) is some((_, part)) {
    spot = part.nearest_to(wanted)
    ruled_out = try_spot(spot)
    if ruled_out == 0 { return spot }

    // Halves are cut off for later, until all that's left is ruled out.
    var rest = part
    while Point(rest.width(), rest.height()).length() > max(ruled_out, finest) {
      (first, second) = halves(rest)
      (near, far) = if first.holds(geometry.spot(spot)) { (first, second) } else { (second, first) }
      parts.push((far.nearest_to(wanted).minus(wanted).length(), far), (a, b) => a.0 < b.0)
      rest = near
    }
  }

  none
}

fn halves(area: Rect) -> (Rect, Rect) {
  (x, y) = (area.left + area.width() / 2, area.top + area.height() / 2)
  if area.width() > area.height() {
    (Rect { ..area, right: x }, Rect { ..area, left: x + 1 })
  } else {
    (Rect { ..area, bottom: y }, Rect { ..area, top: y + 1 })
  }
}

test "a small target is found at about its nearest point, in few tries" (x: i16, y: i16) {
  area = Rect { left: -33_000, top: -33_000, right: 33_000, bottom: 33_000 }
  target = Point(x, y)
  var tries = 0
  found = nearest(area, Point(0, 0), spot => {
    tries += 1
    max(spot.minus(target).length() - 100, 0)
  })

  expect (found?.length() else 99_000) <= target.length() and tries < 300
}
