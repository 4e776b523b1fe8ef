// Works out the shape that a family shares, and each member's way to it. `shared_shape` takes these
// steps in order:
//
// 1. The copies are laid on each other, and `decide_ends` says if they're closed or kept open.
// 2. They're averaged. If that would flatten a loop or a branch, they're left as drawn.
// 3. A shape that's its own partner is folded, which means averaged with its own images. If that
//    would flatten it, the folding stops, and a stroke with no other partner is left as drawn.
// 4. If all of that would move the corners of exact copies, the first copy is their shape instead.
import ./alignment { align }
import ./curve { Point, distance, distance_to, have_same_points, length, resample, retrace }
import ./drawing { Stroke }
import ./family { Family }
import ./grouping { Move }
import ./openings { decide_ends }
import ./ring { around }
import ./routes { routed_like, would_flatten }
import ./symmetry { Motion, Symmetry }
import ./warp { follow }

const point_spacing = 3.5
const fewest_points = 12
const steadying_passes = 5
const folding_rounds = 3

// Copies are exact if they're within `exact_gap` of each other at this many points along them. They
// stay put if evening moves none of those points, and no corner, by more than `unseen_move`.
const compared_points = 100
const exact_gap = 2.0
const unseen_move = 2.0

// These are cosines. Exact copies keep each corner that turns by over about 30 degrees, and
// steadying spares those that turn by over 60.
const corner_bend = 0.87
const sharp_bend = 0.5

// Evenly spaced points, lying where the family's first stroke does.
pub type Shape { points: List<Point>, is_ring: Bool }

// Strokes that are left as drawn have no shared shape.
const left_as_drawn: Shape? = none

pub fn shared_shape(strokes: [Stroke], symmetry: Symmetry, family: Family) -> Shape? {
  copies = family.members.map(member => {
    symmetry.carry(symmetry.kind.undoing(member.motion), strokes[member.stroke].points)
  })

  longest = copies.map(points => length(points)).max() else panic("a family has members")
  steps = (longest / point_spacing).to_int() else panic("the search takes no endless stroke")
  count = max(steps, fewest_points)
  reference = retrace(copies[0], count)
  routed = [copy copies[0]] + copies[1..].map(points => routed_like(points, reference))

  (lines, is_ring, folds) = match take decide_ends(routed, count, symmetry, family.own_motions) {
    :closed(rings) => (rings, true, family.own_motions.list())
    :open(folds) => (routed.map(points => retrace(points, count)), false, folds)
  }

  mean = average(lines, is_ring) else return left_as_drawn
  var shape = Shape { points: steadied(mean, is_ring), is_ring }

  is_folded = shape.fold(symmetry, folds)
  if not is_folded and routed.size == 1 { return left_as_drawn }

  if are_exact(routed) and not routed.all(points => shape.keeps_corners_of(points)) {
    return Shape { points: reference, is_ring: false }
  }

  shape
}

// Returns none if the average would flatten a loop or a branch.
fn average(lines: [List<Point>], is_ring: Bool) -> List<Point>? {
  reference = drawn(lines[0], is_ring)
  var total = copy reference
  for line in lines[1..] {
    matched = follow(drawn(align(line, lines[0], is_ring), is_ring), reference)
    if would_flatten(matched, reference, is_ring) { return none }
    for i, p in matched { total[i] += p }
  }

  mean = total.map(p => p / F64(lines.size))
  count = lines[0].size
  if is_ring { around(mean, count, retrace) } else { retrace(mean, count) }
}

// Averages the shape with its images under these motions, and each round leaves it more even.
// Returns false if it had to stop, because the next round would have flattened it.
fn Shape.fold(edit self, symmetry: Symmetry, folds: [Motion]) -> Bool {
  if folds.is_empty() { return true }
  for _ in 0..folding_rounds {
    images = folds
      .map(own => symmetry.carry(own, @points))
      .map(image => if @is_ring { copy image } else { routed_like(image, @points) })
    @points = average([copy @points] + images, @is_ring) else return false
  }

  true
}

fn are_exact(copies: [List<Point>]) -> Bool {
  first = resample(copies[0], compared_points)
  copies.size >= 2 and copies[1..].all(points => {
    other = align(resample(points, compared_points), first, false)
    List.filled_by(compared_points, i => distance(first[i], other[i])).all(gap => gap <= exact_gap)
  })
}

// Whether the stroke would stay where it is, both halfway and at the end. A smooth loop has no
// corners to keep, so its ends can still be trimmed.
fn Shape.keeps_corners_of(self, points: [Point]) -> Bool {
  line = retrace(points, @points.size)
  var corners = List<Point>()
  for i in 1..line.size - 1 {
    if bend_at(line, i, 1) < corner_bend { corners.push(line[i]) }
  }

  if corners.is_empty() { return true }
  (from, to) = way_to(@points, @is_ring, points)
  halfway = List.filled_by(to.size, i => from[i].mix(to[i], 0.5))
  (corners + resample(line, compared_points)).all(
    p => max(distance_to(halfway, p), distance_to(to, p)) <= unseen_move
  )
}

// Returns the cosine of the line's turn at a point, judged from those `reach` away on each side.
fn bend_at(points: [Point], i: Int, reach: Int) -> F64 {
  (before, after) = (points[(i - reach).floor_mod(points.size)], points[(i + reach) % points.size])
  (points[i] - before).normalize_or_zero().dot((after - points[i]).normalize_or_zero())
}

// Irons out the tremor that averaging leaves, but not the corners or an open line's ends.
fn steadied(points: [Point], is_ring: Bool) -> List<Point> {
  size = points.size
  is_fixed = List.filled_by(size, i => {
    bend_at(points, i, 3) < sharp_bend or (not is_ring and (i == 0 or i == size - 1))
  })

  var line = points.list()
  for _ in 0..steadying_passes {
    line = List.filled_by(size, i => {
      between = line[(i - 1).floor_mod(size)].mix(line[(i + 1) % size], 0.5)
      line[i].mix(between, if is_fixed[i] { 0.0 } else { 0.5 })
    })
  }

  line
}

// A ring is drawn back to its first point.
fn drawn(points: [Point], is_ring: Bool) -> List<Point> {
  if is_ring { points + [points[0]] } else { points.list() }
}

// Whether the move ends on this shape, once the motion has carried that to the stroke's place.
pub spec fn Shape.is_goal_of(self, move: Move, symmetry: Symmetry, motion: Motion) -> Bool {
  have_same_points(move.to, symmetry.carry(motion, @points))
}

pub fn Shape.move_for(
  self,
  stroke: Stroke,
  symmetry: Symmetry,
  motion: Motion,
  family: Int,
) -> Move {
  claim identical(result.stroke, stroke) and result.family == family
  claim @is_goal_of(result, symmetry, motion)

  (from, to) = way_to(symmetry.carry(motion, @points), @is_ring, stroke.points)
  Move { stroke, family, from, to }
}

// Returns points along the stroke, and the point of the goal that each one heads for.
fn way_to(goal: [Point], is_ring: Bool, stroke: [Point]) -> (List<Point>, List<Point>) {
  line = if is_ring { stroke.list() } else { routed_like(stroke, goal) }
  to = drawn(align(goal, retrace(line, goal.size), is_ring), is_ring)
  (follow(retrace(line, to.size), to), to)
}
