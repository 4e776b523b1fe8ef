// A stroke that comes back to where it began is a ring. Nobody closes one exactly, and two copies
// of one may begin in different places. A ring's points don't repeat the first at the end.
// Whether a family of rings is closed when it's evened is for openings.stet to decide.
import math { tau }
import ./curve { Point, distance, distance_to, length, middle, resample, tremor }

const samples = 100
const widest_gap = 0.2  // This is a share of the stroke's length.

// A pen that's only running over strays by at most this share of the ring's radius, and a tremor.
const slip_share = 0.45

// A line is wound if it's longer than this many turns about its middle. The pen has made an extra
// pass if it runs over by more than this many radii.
const wound_turns = 1.5
const longest_overrun = 3.5
const longest_wound_overrun = 2.0

// Returns `count` evenly spaced points around the stroke, or none if it doesn't come back. `space`
// is `resample` or `retrace`.
pub fn ring_of(
  points: [Point],
  count: Int,
  space: fn([Point], Int) -> List<Point>,
) -> List<Point>? {
  require points.size > 0, count >= 2

  line = resample(points, samples)
  (start, end) = closest_ends(line)
  gap = line[start] - line[end]
  if gap.length() >= widest_gap * length(line[start..end + 1]) { return none }
  if has_meant_ends(line, start, end) { return none }
  if start == 0 and end == samples - 1 { return around(points, count, space) }

  // The ends ran past each other. Joining them directly would leave a step, so the gap is spread.
  fineness = count.ceil_div(samples - 1)
  kept = space(points, fineness * (samples - 1) + 1)[fineness * start..fineness * end]
  around(List.filled_by(kept.size, i => kept[i] + gap * (F64(i) / F64(kept.size))), count, space)
}

// Returns `count` evenly spaced points on a line that goes through the points and back to the
// first.
pub fn around(points: [Point], count: Int, space: fn([Point], Int) -> List<Point>) -> List<Point> {
  var ring = space(points + [points[0]], count + 1)
  ring.truncate(count)
  ring
}

// Whether closing the line between these points would do more than mend a slip of the hand, as by
// cutting off a leaf's stalk. A spiral is so long that any gap is a small share of it, and
// shading crosses itself so often that whole passes of it could be taken for the pen running over.
fn has_meant_ends(line: [Point], start: Int, end: Int) -> Bool {
  kept = line[start..end + 1]
  (radius, slip) = (radius_of(kept), slip_from(kept))
  has_tail = (line[..start] + line[end + 1..]).any(p => distance_to(kept, p) > slip)
  is_wound = length(kept) > wound_turns * tau * radius
  overrun = if is_wound { longest_wound_overrun } else { longest_overrun }
  has_extra_pass = length(line) - length(kept) > overrun * radius
  has_tail or has_extra_pass or (is_wound and distance(line[0], line[samples - 1]) > slip)
}

// Returns how far from this ring the pen may stray, if it's only running over.
pub fn slip_from(ring: [Point]) -> F64 { tremor + slip_share * radius_of(ring) }

fn radius_of(points: [Point]) -> F64 {
  center = middle(points)
  points.sum(p => distance(p, center)) / F64(points.size)
}

// Returns where to cut the line so that its ends are closest, if that's much closer than they are.
fn closest_ends(line: [Point]) -> (Int, Int) {
  var best = (0, samples - 1), nearest = 0.6 * distance(line[0], line[samples - 1])
  for start in 0..samples / 10 {
    for end in samples * 3 / 4..samples {
      // The more that's cut off, the closer the ends have to come.
      cost = distance(line[start], line[end]) * (1.0 + F64(start + samples - end) / 40.0)
      if cost < nearest and not doubles_back(line, start, end) {
        (best, nearest) = ((start, end), cost)
      }
    }
  }

  best
}

// Whether the pen leaves by the way that it came, as along a stalk, and so isn't running over.
fn doubles_back(line: [Point], start: Int, end: Int) -> Bool {
  (coming, leaving) = (line[start + 1] - line[start], line[end] - line[end - 1])
  coming.normalize_or_zero().dot(leaving.normalize_or_zero()) < -0.95
}
