// Works out the shape that a family shares, and each member's way to it.
import ./alignment { align, best_alignment }
import ./curve { Point, distance, have_same_points, length, resample }
import ./drawing { Stroke }
import ./family { Family }
import ./grouping { Move }
import ./ring { around, ring_of }
import ./symmetry { Motion, Symmetry }
import ./warp { follow }

const point_spacing = 3.5
const steadying_passes = 5

// Evenly spaced points, lying where the family's first stroke does.
pub type Shape { points: List<Point>, is_ring: Bool }

pub fn shared_shape(strokes: [Stroke], symmetry: Symmetry, family: Family) -> Shape {
  copies = family.members.map(member => {
    symmetry.carry(symmetry.kind.undoing(member.motion), strokes[member.stroke].points)
  })

  longest = copies.map(points => length(points)).max() else panic("a family has members")
  count = (longest / point_spacing).to_int_clamped(12, 600)
  rings = copies.filter_map(points => ring_of(points, count))
  is_ring = rings.size == copies.size and needs_closing(copies, rings, symmetry, family.own_motions)
  var shape =
    average(if is_ring { rings } else { copies.map(points => resample(points, count)) }, is_ring)

  shape.points = steadied(shape.points, is_ring)

  // A shape that's its own partner is averaged with its images. Each round leaves it more even.
  for _ in 0..(if family.own_motions.is_empty() { 0 } else { 3 }) {
    images = family.own_motions.map(own => symmetry.carry(own, shape.points))
    shape = average([copy shape.points] + images, is_ring)
  }

  shape
}

// Petals that all begin and end at their base keep the opening there. But if the copies' openings
// are in different places, or are tiny, then they're only where the pen happened to start.
fn needs_closing(
  copies: [List<Point>],
  rings: [List<Point>],
  symmetry: Symmetry,
  own_motions: [Motion],
) -> Bool {
  opening = copies.sum(points => distance(points[0], points[points.size - 1]) / length(points))
  if opening < 0.035 * F64(copies.size) { return true }

  others = rings[1..] + own_motions.map(own => symmetry.carry(own, rings[0]))
  others.any(ring => {
    shift = best_alignment(ring, rings[0], true).shift
    min(shift, ring.size - shift) > ring.size / 10
  })
}

fn average(lines: [List<Point>], is_ring: Bool) -> Shape {
  guide = drawn(lines[0], is_ring)
  var total = copy guide
  for line in lines[1..] {
    for i, p in follow(drawn(align(line, lines[0], is_ring), is_ring), guide) { total[i] += p }
  }

  mean = total.map(p => p / F64(lines.size))
  count = lines[0].size
  Shape { points: if is_ring { around(mean, count) } else { resample(mean, count) }, is_ring }
}

// Irons out the tremor that averaging leaves, but not the corners or an open line's ends.
fn steadied(points: [Point], is_ring: Bool) -> List<Point> {
  size = points.size
  is_fixed = List.filled_by(size, i => {
    (before, after) = (points[(i - 3).floor_mod(size)], points[(i + 3) % size])
    is_corner =
      (points[i] - before).normalize_or_zero().dot((after - points[i]).normalize_or_zero()) < 0.5
    is_corner or (not is_ring and (i == 0 or i == size - 1))
  })

  var line = points.list()
  for _ in 0..steadying_passes {
    line = List.filled_by(size, i => {
      between = line[(i - 1).floor_mod(size)].mix(line[(i + 1) % size], 0.5)
      line[i].mix(between, if is_fixed[i] { 0.0 } else { 0.5 })
    })
  }

  line
}

// A ring is drawn back to its first point.
fn drawn(points: [Point], is_ring: Bool) -> List<Point> {
  if is_ring { points + [points[0]] } else { points.list() }
}

// Whether the move ends on this shape, once the motion has carried that to the stroke's place.
pub spec fn Shape.is_goal_of(self, move: Move, symmetry: Symmetry, motion: Motion) -> Bool {
  have_same_points(move.to, symmetry.carry(motion, @points))
}

pub fn Shape.move_for(
  self,
  stroke: Stroke,
  symmetry: Symmetry,
  motion: Motion,
  family: Int,
) -> Move {
  claim identical(result.stroke, stroke) and result.family == family
  claim @is_goal_of(result, symmetry, motion)

  goal = symmetry.carry(motion, @points)
  to = drawn(align(goal, resample(stroke.points, goal.size), @is_ring), @is_ring)
  Move { stroke, family, from: follow(resample(stroke.points, to.size), to), to }
}
