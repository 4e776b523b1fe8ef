// Petals that all begin and end at their base keep the opening there. But if the copies' openings
// are in different places, or are tiny, then they're only where the pen happened to start.
import ./alignment { best_alignment }
import ./curve { Point, distance, length, retrace }
import ./ring { ring_of }
import ./routes { has_stalk, nearly_meeting }
import ./symmetry { Motion, Symmetry }

// A stroke that's been closed into `ring`, which begins where the stroke does. `gap` is the share
// of the ring that the pen left out, and `miss` is how far apart its ends were for its length.
pub type Closed { pub readonly ring: List<Point>, gap: F64, miss: F64 }

// Returns none if the stroke isn't a ring. A leaf's stalk can pass for an opening, but closing that
// would cut the stalk short or draw it twice.
pub fn close(points: [Point], count: Int) -> Closed? {
  ring = try ring_of(points, count, retrace)
  if has_stalk(points) { return none }
  Closed {
    gap: max(1.0 - length(points) / length(ring + [ring[0]]), 0.0),
    miss: distance(points[0], points[points.size - 1]) / length(points),
    ring,
  }
}

// Returns none if the copies should be closed. Otherwise, it returns those of their own motions
// that leave the opening in its place, since folding them by any other would fill it.
pub fn folds_if_open(copies: [Closed], symmetry: Symmetry, own_motions: [Motion]) -> List<Motion>? {
  first = copies[0]
  if copies.sum(it => it.miss) < nearly_meeting * F64(copies.size) { return none }
  if not copies[1..].all(other => first.opens_like(other)) { return none }

  folds = own_motions.filter(own => {
    first.opens_like(Closed { ..first, ring: symmetry.carry(own, first.ring) })
  })

  // A stroke with no other partner shares its opening only with its own images.
  is_shared = copies.size >= 2 and copies.all(it => it.gap > 0.0)
  if is_shared or folds.size == own_motions.size { folds } else { none }
}

// Whether two openings overlap, or have their middles within a tenth of the way round. The middles
// are compared because a pen that goes the other way round begins on the opening's other side.
fn Closed.opens_like(self, other: Closed) -> Bool {
  alignment = best_alignment(other.ring, @ring, true)
  between_starts =
    F64(alignment.shift + (if alignment.is_reversed { 1 } else { 0 })) / F64(@ring.size)
  apart = between_starts - @gap / 2.0 + other.gap / (if alignment.is_reversed { -2.0 } else { 2.0 })
  (apart - apart.round()).abs() <= max(0.1, (@gap + other.gap) / 2.0)
}
