// Works out the shape that a family shares, and each member's way to it.
import ./alignment { align }
import ./curve { Point, distance, distance_to, have_same_points, length, resample, retrace }
import ./drawing { Stroke }
import ./family { Family }
import ./grouping { Move }
import ./openings { close, folds_if_open }
import ./ring { around }
import ./routes { cancel_out, routed_like }
import ./symmetry { Motion, Symmetry }
import ./warp { follow }

const point_spacing = 3.5
const steadying_passes = 5

// Evenly spaced points, lying where the family's first stroke does.
pub type Shape { points: List<Point>, is_ring: Bool }

// Returns none if the strokes can't be evened without losing a loop or a branch.
pub fn shared_shape(strokes: [Stroke], symmetry: Symmetry, family: Family) -> Shape? {
  copies = family.members.map(member => {
    symmetry.carry(symmetry.kind.undoing(member.motion), strokes[member.stroke].points)
  })

  longest = copies.map(points => length(points)).max() else panic("a family has members")
  steps = (longest / point_spacing).to_int() else panic("the search takes no endless stroke")
  count = max(steps, 12)
  reference = retrace(copies[0], count)
  routed = [copy copies[0]] + copies[1..].map(points => routed_like(points, reference))
  evened = try even_out(routed, count, symmetry, family.own_motions)

  // Closing a loop or folding a stroke on itself can move a corner that every copy agrees on.
  if are_exact(routed) and not routed.all(points => evened.keeps_corners_of(points)) {
    return Shape { points: retrace(copies[0], count), is_ring: false }
  }

  evened
}

fn are_exact(copies: [List<Point>]) -> Bool {
  first = resample(copies[0], 100)
  copies.size >= 2 and copies[1..].all(points => {
    other = align(resample(points, 100), first, false)
    List.filled_by(100, i => distance(first[i], other[i])).all(gap => gap <= 2.0)
  })
}

// Whether the stroke would stay where it is, both halfway and at the end. A smooth loop has no
// corners to keep, so its ends can still be trimmed.
fn Shape.keeps_corners_of(self, points: [Point]) -> Bool {
  line = retrace(points, @points.size)
  var corners = List<Point>()
  for i in 1..line.size - 1 {
    if bend_at(line, i, 1) < 0.87 { corners.push(line[i]) }
  }

  if corners.is_empty() { return true }
  (from, to) = way_to(@points, @is_ring, points)
  halfway = List.filled_by(to.size, i => from[i].mix(to[i], 0.5))
  (corners + resample(line, 100)).all(p => max(distance_to(halfway, p), distance_to(to, p)) <= 2.0)
}

// Returns the cosine of the line's turn at a point, judged from those `reach` away on each side.
fn bend_at(points: [Point], i: Int, reach: Int) -> F64 {
  (before, after) = (points[(i - reach).floor_mod(points.size)], points[(i + reach) % points.size])
  (points[i] - before).normalize_or_zero().dot((after - points[i]).normalize_or_zero())
}

fn even_out(
  copies: [List<Point>],
  count: Int,
  symmetry: Symmetry,
  own_motions: [Motion],
) -> Shape? {
  closed = copies.filter_map(points => close(points, count))
  open_folds = if closed.size == copies.size {
    folds_if_open(closed, symmetry, own_motions)
  } else {
    some(own_motions.list())
  }

  (is_ring, folds) = (open_folds is none, open_folds else own_motions.list())
  lines = if is_ring { closed.map(it => it.ring) } else { copies.map(it => retrace(it, count)) }
  var shape = try average(lines, is_ring)

  shape.points = steadied(shape.points, is_ring)

  // A shape that's its own partner is averaged with its images. Each round leaves it more even.
  for _ in 0..(if folds.is_empty() { 0 } else { 3 }) {
    images = folds
      .map(own => symmetry.carry(own, shape.points))
      .map(image => if is_ring { copy image } else { routed_like(image, shape.points) })
    shape = average([copy shape.points] + images, is_ring) else {
      // Copies that can't be folded can still be evened against each other.
      return if copies.size >= 2 { shape } else { none }
    }
  }

  shape
}

fn average(lines: [List<Point>], is_ring: Bool) -> Shape? {
  reference = drawn(lines[0], is_ring)
  var total = copy reference
  for line in lines[1..] {
    matched = follow(drawn(align(line, lines[0], is_ring), is_ring), reference)
    if cancel_out(matched, reference, is_ring) { return none }
    for i, p in matched { total[i] += p }
  }

  mean = total.map(p => p / F64(lines.size))
  count = lines[0].size
  Shape {
    points: if is_ring { around(mean, count, retrace) } else { retrace(mean, count) },
    is_ring,
  }
}

// Irons out the tremor that averaging leaves, but not the corners or an open line's ends.
fn steadied(points: [Point], is_ring: Bool) -> List<Point> {
  size = points.size
  is_fixed = List.filled_by(size, i => {
    bend_at(points, i, 3) < 0.5 or (not is_ring and (i == 0 or i == size - 1))
  })

  var line = points.list()
  for _ in 0..steadying_passes {
    line = List.filled_by(size, i => {
      between = line[(i - 1).floor_mod(size)].mix(line[(i + 1) % size], 0.5)
      line[i].mix(between, if is_fixed[i] { 0.0 } else { 0.5 })
    })
  }

  line
}

// A ring is drawn back to its first point.
fn drawn(points: [Point], is_ring: Bool) -> List<Point> {
  if is_ring { points + [points[0]] } else { points.list() }
}

// Whether the move ends on this shape, once the motion has carried that to the stroke's place.
pub spec fn Shape.is_goal_of(self, move: Move, symmetry: Symmetry, motion: Motion) -> Bool {
  have_same_points(move.to, symmetry.carry(motion, @points))
}

pub fn Shape.move_for(
  self,
  stroke: Stroke,
  symmetry: Symmetry,
  motion: Motion,
  family: Int,
) -> Move {
  claim identical(result.stroke, stroke) and result.family == family
  claim @is_goal_of(result, symmetry, motion)

  (from, to) = way_to(symmetry.carry(motion, @points), @is_ring, stroke.points)
  Move { stroke, family, from, to }
}

// Returns points along the stroke, and the point of the goal that each one heads for.
fn way_to(goal: [Point], is_ring: Bool, stroke: [Point]) -> (List<Point>, List<Point>) {
  line = if is_ring { stroke.list() } else { routed_like(stroke, goal) }
  to = drawn(align(goal, retrace(line, goal.size), is_ring), is_ring)
  (follow(retrace(line, to.size), to), to)
}
