// Which strokes a loop or a tap picks.
import ./curve { Point, distance_to }
import ./drawing { Stroke, StrokeId }

// Returns the strokes that are wholly inside the trail, once its ends are joined.
pub fn looped(strokes: [Stroke], trail: [Point]) -> List<StrokeId> {
  strokes.filter(stroke => is_inside(stroke.points, trail)).map(stroke => stroke.id)
}

pub fn tapped(strokes: [Stroke], place: Point, reach: F64) -> StrokeId? {
  nearest = try strokes.min_by(stroke => distance_to(stroke.points, place).ordered_bits())
  if distance_to(nearest.points, place) <= reach { nearest.id } else { none }
}

// A line may leave a dented loop between two of its points. So each step is cut where it crosses
// the trail, and every piece has to be inside.
fn is_inside(line: [Point], trail: [Point]) -> Bool {
  if not line.all(p => goes_around(trail, p)) { return false }
  for i in 1..line.size {
    (start, end) = (line[i - 1], line[i])
    cuts = crossings(start, end, trail).sorted_by(share => share.ordered_bits())
    for j in 1..cuts.size {
      is_piece = cuts[j] - cuts[j - 1] > 1e-9
      if is_piece and not goes_around(trail, start.mix(end, (cuts[j - 1] + cuts[j]) / 2.0)) {
        return false
      }
    }
  }

  true
}

// Returns the shares of the way from `start` to `end` at which the trail crosses it.
fn crossings(start: Point, end: Point, trail: [Point]) -> List<F64> {
  var shares = List<F64>()
  for i, a in trail {
    side = trail[(i + 1) % trail.size] - a
    slant = (end - start).cross(side)
    if slant == 0.0 { continue }
    (ours, theirs) = ((a - start).cross(side) / slant, (a - start).cross(end - start) / slant)
    if 0.0 <= ours <= 1.0 and 0.0 <= theirs <= 1.0 { shares.push(ours) }
  }

  shares
}

// Unlike `curve.encloses`, this counts a place that a hasty loop has gone around twice.
fn goes_around(trail: [Point], place: Point) -> Bool {
  var turns = 0
  for i, a in trail {
    b = trail[(i + 1) % trail.size]
    if (a.y > place.y) == (b.y > place.y) { continue }
    if place.x < a.x + (b.x - a.x) * (place.y - a.y) / (b.y - a.y) {
      turns += if b.y > a.y { 1 } else { -1 }
    }
  }

  turns != 0
}
