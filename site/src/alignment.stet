// Two copies of a line may have been drawn in opposite directions, and two copies of a ring may
// begin anywhere. An alignment says which point of one goes with which point of the other.
import ./curve { Point }

pub data Alignment { shift: Int = 0, is_reversed: Bool = false }

pub fn alignments(size: Int, is_ring: Bool) -> List<Alignment> {
  forward = List.filled_by(if is_ring { size } else { 1 }, shift => Alignment { shift })
  forward + forward.map(it => Alignment { ..it, is_reversed: true })
}

pub fn Alignment.apply(self, points: [Point]) -> List<Point> {
  List.filled_by(points.size, i => points[@source(i, points.size)])
}

fn Alignment.source(self, i: Int, size: Int) -> Int {
  shifted = if i + @shift < size { i + @shift } else { i + @shift - size }
  if @is_reversed { size - 1 - shifted } else { shifted }
}

// Returns the alignment that brings the points nearest to the guide's, wherever the two lie.
pub fn best_alignment(points: [Point], guide: [Point], is_ring: Bool) -> Alignment {
  require points.size == guide.size

  // The sum of the squared distances is least where the sum of the dot products is greatest.
  var best = Alignment {}, most = -F64.infinity()
  for alignment in alignments(points.size, is_ring) {
    var agreement = 0.0
    for i, mark in guide {
      agreement += mark.dot(points[alignment.source(i, points.size)])
    }

    if agreement > most { (best, most) = (alignment, agreement) }
  }

  best
}

pub fn align(points: [Point], guide: [Point], is_ring: Bool) -> List<Point> {
  best_alignment(points, guide, is_ring).apply(points)
}
