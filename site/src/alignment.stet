// Two copies of a line may have been drawn in opposite directions, and two copies of a ring may
// begin anywhere. An alignment says which point of one goes with which point of the other.
import ./curve { Point, have_same_points }

pub data Alignment { shift: Int = 0, is_reversed: Bool = false }

pub fn alignments(size: Int, is_ring: Bool) -> List<Alignment> {
  forward = List.filled_by(if is_ring { size } else { 1 }, shift => Alignment { shift })
  forward + forward.map(it => Alignment { ..it, is_reversed: true })
}

pub fn Alignment.apply(self, points: [Point]) -> List<Point> {
  claim if 0 <= @shift < points.size { have_same_points(result, points) }

  aligned = List.filled_by(points.size, i => points[@source(i, points.size)])
  prove if 0 <= @shift < points.size {
    every j, q in points { identical(aligned[@destination(j, points.size)], q) }
  }

  aligned
}

// This undoes `source`.
spec fn Alignment.destination(self, j: Int, size: Int) -> Int {
  shifted = if @is_reversed { size - 1 - j } else { j }
  if shifted >= @shift { shifted - @shift } else { shifted - @shift + size }
}

fn Alignment.source(self, i: Int, size: Int) -> Int {
  shifted = if i + @shift < size { i + @shift } else { i + @shift - size }
  if @is_reversed { size - 1 - shifted } else { shifted }
}

// Returns the alignment that brings the points nearest to the reference's, wherever the two lie.
pub fn best_alignment(points: [Point], reference: [Point], is_ring: Bool) -> Alignment {
  require points.size == reference.size
  claim points.is_empty() or 0 <= result.shift < points.size

  // A ring is tried at ten shifts in each direction, and then at those around the best of them.
  size = points.size
  stride = if is_ring { max(size / 10, 1) } else { size }
  var best = Alignment {}, most = -F64.infinity()
  for shift in 0..size by stride {
    for is_reversed in [false, true] {
      score = agreement(points, reference, Alignment { shift, is_reversed })
      if score > most { (best, most) = (Alignment { shift, is_reversed }, score) }
    }
  }

  if not is_ring { return best }
  rough = copy best
  for nudge in 1 - stride..stride {
    nearby = Alignment { ..rough, shift: (rough.shift + nudge).floor_mod(size) }
    score = agreement(points, reference, nearby)
    if score > most { (best, most) = (nearby, score) }
  }

  best
}

// The sum of the squared distances is least where this sum of dot products is greatest.
fn agreement(points: [Point], reference: [Point], alignment: Alignment) -> F64 {
  var total = 0.0
  for i, mark in reference { total += mark.dot(points[alignment.source(i, points.size)]) }
  total
}

pub fn align(points: [Point], reference: [Point], is_ring: Bool) -> List<Point> {
  claim result.size == points.size and have_same_points(result, points)

  best_alignment(points, reference, is_ring).apply(points)
}
