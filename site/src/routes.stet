// A pen can draw the same figure by several routes, since it can go round a loop either way, and
// take branches in any order. Points that are as far along two copies may then be on opposite
// sides of the figure, and averaging them would flatten it.
import ./alignment { align }
import ./curve { Point, distance, distance_to, length, middle, retrace, squares_between }

// The pen has closed a loop if it comes back to within this share of the stroke's length, and to
// within `widest_miss`.
pub const nearly_meeting = 0.035
const widest_miss = 20.0

// A shorter tail than this is only where the pen began or ran over.
const shortest_stalk = 12.0

// A loop or a branch that's narrower than this is hardly more than the pen's own line.
const narrowest = 7.0

// Longer lines are judged at just this many of their points.
const most_judged = 600

// Returns the stroke, but going round its blade the other way if that's more like the reference's
// route.
pub fn routed_like(points: [Point], reference: [Point]) -> List<Point> {
  line = retrace(points, reference.size)
  other = retrace(other_way_round(line) else return points, reference.size)
  if misfit(other, reference) < misfit(line, reference) { other } else { points }
}

// Says how far apart two lines are, once they're aligned and their middles meet.
fn misfit(line: [Point], reference: [Point]) -> F64 {
  offset = middle(reference) - middle(line)
  squares_between(align(line, reference, false).map(p => p + offset), reference)
}

// Returns the same figure with its blade gone round the other way, or none if it has no blade. The
// points should be evenly spaced, and close together.
pub fn other_way_round(line: [Point]) -> List<Point>? {
  (first, last) = try find_blade(line)
  before = if first > 0 { line[..first + 1] } else { [] }
  after = if last < line.size - 1 { line[last..] } else { [] }
  before + line[first..last + 1].reversed() + after
}

// Returns the first and last points of the line's blade. That's the widest loop that takes up at
// least a fifth of it, unless the loop is all there is.
pub fn find_blade(line: [Point]) -> (Int, Int)? {
  total = length(line)
  if total <= shortest_stalk { return none }
  spacing = total / F64(line.size - 1)
  reach = min(nearly_meeting * total + spacing / 2.0, widest_miss)

  // `swept[i]` is the area that's swept out from the origin on the way to point i.
  var swept: List<F64> = [0.0]
  for i in 1..line.size { swept.push(swept[i - 1] + line[i - 1].cross(line[i]) / 2.0) }

  var widest: (Int, Int)? = none, most = 0.0
  for first in 0..line.size {
    var last = first + line.size / 5 + 1
    while last < line.size {
      gap = distance(line[first], line[last])
      if gap <= reach {
        area = (swept[last] - swept[first] + line[last].cross(line[first]) / 2.0).abs()

        // A line that's drawn there and back has next to no area for its length.
        if area > spacing * F64(last - first) and area.sqrt() - gap > most {
          (widest, most) = ((first, last), area.sqrt() - gap)
        }
      }

      // The line can't come back within reach any sooner than this.
      last += ((gap - reach) / spacing).to_int_clamped(1, line.size)
    }
  }

  (first, last) = try widest
  if spacing * F64(max(first, line.size - 1 - last)) < shortest_stalk { none } else { widest }
}

// Whether averaging two lines point for point would flatten a loop or a branch that both have. It
// would if the step between two of the points goes one way in one line, and back in the other.
pub fn would_flatten(ours: [Point], theirs: [Point], is_ring: Bool) -> Bool {
  require ours.size == theirs.size

  // Where a ring was closed there's often a kink, which is meant to be ironed out.
  seam = if is_ring { ours.size / 20 } else { 0 }
  stride = ours.size / most_judged + 1
  for i in seam..ours.size - seam by stride {
    for j in seam..i by stride {
      (our_step, their_step) = (ours[i] - ours[j], theirs[i] - theirs[j])
      agreement = our_step.dot(their_step)
      if agreement >= 0.0 or agreement > -0.7 * our_step.length() * their_step.length() { continue }
      if are_apart(ours, j, i) and are_apart(theirs, j, i) { return true }
    }
  }

  false
}

// Whether two points are at the ends of a bar, or on different parts of the figure. Where the pen
// doubles back, as in shading, one may just be farther along the same track.
fn are_apart(line: [Point], first: Int, last: Int) -> Bool {
  gap = distance(line[first], line[last])
  if gap < narrowest { return false }

  // A hand drifts, so parts that are far apart along the line may pass each other on either side.
  way_round = length(line[first..last + 1])
  if gap < 0.08 * way_round { return false }

  is_bar = way_round < 1.1 * gap
  is_bar or (is_clear_of(line, first, last) and is_clear_of(line, last, first))
}

// Whether the point at `from` is off the stretch of the line around `to`.
fn is_clear_of(line: [Point], from: Int, to: Int) -> Bool {
  reach = distance(line[from], line[to])
  var first = to, last = to
  while first > 0 and length(line[first..to + 1]) < reach { first -= 1 }
  while last < line.size - 1 and length(line[to..last + 1]) < reach { last += 1 }
  distance_to(line[first..last + 1], line[from]) >= narrowest
}
