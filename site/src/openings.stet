// Whether a family's shared shape is closed or kept open. Petals that all begin and end at their
// base keep the opening there. But if the copies' openings are in different places, or are tiny,
// then they're only where the pen happened to start.
import ./alignment { best_alignment }
import ./curve { Point, distance, distance_to, length, resample, retrace }
import ./outline { Outline }
import ./ring { ring_of, slip_from }
import ./routes { find_blade, nearly_meeting }
import ./symmetry { Motion, Symmetry }

// Two openings are in the same place if they overlap, or if their middles are within this share of
// the way round.
const same_place = 0.1

// A ring is turned over only if that brings its opening nearer to its partner's by this share of
// its size.
const worth_turning_over = 0.2

const stalk_samples = 100

// A closed shape has each copy as a ring. An open one has those of the family's own motions that it
// can be folded by, since any other would fill its opening.
pub type Ends = closed(rings: List<List<Point>>) | open(folds: List<Motion>)

// A stroke that's been closed into `ring`, which begins where the stroke does. `gap` is the share
// of the ring that the pen left out, and `miss` is how far apart its ends were for its length.
data Closed { ring: List<Point>, gap: F64, miss: F64 }

// Decides for copies that lie on each other. A ring has `count` points.
pub fn decide_ends(
  copies: [List<Point>],
  count: Int,
  symmetry: Symmetry,
  own_motions: [Motion],
) -> Ends {
  // If any copy isn't a ring, there's nothing to close, and no opening for a fold to fill.
  closed = copies.filter_map(points => close(points, count))
  if closed.size < copies.size { return :open(own_motions.list()) }

  first = closed[0]
  is_tiny = closed.sum(it => it.miss) < nearly_meeting * F64(closed.size)
  if is_tiny or not closed[1..].all(other => first.opens_like(other)) { return rings_of(closed) }

  // An opening stays if the partners share it, or if the stroke shares it with all its own images.
  folds = own_motions.filter(own => {
    first.opens_like(Closed { ..first, ring: symmetry.carry(own, first.ring) })
  })

  is_shared = closed.size >= 2 and closed.all(it => it.gap > 0.0)
  if is_shared or folds.size == own_motions.size { :open(folds) } else { rings_of(closed) }
}

fn rings_of(closed: [Closed]) -> Ends { :closed(closed.map(it => it.ring)) }

// Returns none if the stroke isn't a ring, as when its ends are far apart or it has a tail. A
// leaf's stalk can pass for an opening, but closing that would cut the stalk short or draw it
// twice.
fn close(points: [Point], count: Int) -> Closed? {
  ring = try ring_of(points, count, retrace)
  if has_stalk(points) { return none }
  Closed {
    gap: max(1.0 - length(points) / length(ring + [ring[0]]), 0.0),
    miss: distance(points[0], points[points.size - 1]) / length(points),
    ring,
  }
}

// Whether the stroke has a blade, and an end that's farther from that than a slip of the pen.
fn has_stalk(points: [Point]) -> Bool {
  line = resample(points, stalk_samples)
  (first, last) = find_blade(line) else return false
  blade = line[first..last + 1]
  [line[0], line[stalk_samples - 1]].any(end => distance_to(blade, end) > slip_from(blade))
}

// The openings' middles are compared, because a pen that goes the other way round begins on an
// opening's other side.
fn Closed.opens_like(self, other: Closed) -> Bool {
  alignment = best_alignment(other.ring, @ring, true)
  between_starts =
    F64(alignment.shift + (if alignment.is_reversed { 1 } else { 0 })) / F64(@ring.size)
  apart = between_starts - @gap / 2.0 + other.gap / (if alignment.is_reversed { -2.0 } else { 2.0 })
  (apart - apart.round()).abs() <= max(same_place, (@gap + other.gap) / 2.0)
}

// A ring that's its own image lands on its partner either way over, and `decide_ends` would close
// the two if their openings faced apart. So as a family is gathered, this chooses the motion that
// brings them together, unless that's hardly better than the one that was `found`.
pub fn facing_motion(
  ours: Outline,
  theirs: Outline,
  symmetry: Symmetry,
  found: Motion,
  own_motions: [Motion],
) -> Motion {
  if own_motions.is_empty() or not ours.is_ring or not theirs.is_ring { return found }
  (aim, target) = (ours.opening(), theirs.opening())
  var best = copy found
  var least = distance(symmetry.transform(best).swing(aim), target) - worth_turning_over * ours.size
  for own in own_motions {
    motion = symmetry.kind.chain(own, found)
    miss = distance(symmetry.transform(motion).swing(aim), target)
    if miss < least { (best, least) = (motion, miss) }
  }

  best
}
