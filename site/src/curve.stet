// The geometry of a line that's drawn through a list of points.
import vectors

// A place on the paper, or a step across it. y points down.
pub type Point = vectors.Vec2<F64>

// A hand slips by about this much however small the stroke is, so it's added to any tolerance that
// goes by a stroke's size.
pub const tremor = 8.0

pub fn point(x: F64, y: F64) -> Point { vectors.vec2(x, y) }
pub fn distance(a: Point, b: Point) -> F64 { (a - b).length() }

// Returns a step of length 1. Angles are in radians, clockwise from the right.
pub fn direction(angle: F64) -> Point { point(angle.cos(), angle.sin()) }
pub fn angle_of(step: Point) -> F64 { step.y.atan2(step.x) }

// Whether two lines go through just the same points, in whatever order.
pub spec fn have_same_points(a: [Point], b: [Point]) -> Bool {
  (every p in a {
    any q in b { identical(p, q) }
  })
    and (every q in b {
      any p in a { identical(p, q) }
    })
}

pub fn length(points: [Point]) -> F64 {
  var total = 0.0
  for i in 1..points.size { total += distance(points[i - 1], points[i]) }
  total
}

pub fn middle(points: [Point]) -> Point {
  var total = point(0.0, 0.0)
  for p in points { total += p }
  total / F64(max(points.size, 1))
}

pub fn farthest(points: [Point], center: Point) -> F64 {
  points.map(p => distance(p, center)).max() else 0.0
}

// Sums the squared distances between two lines' points, taken one for one.
pub fn squares_between(ours: [Point], theirs: [Point]) -> F64 {
  var total = 0.0
  for i, p in ours { total += (p - theirs[i]).length_squared() }
  total
}

// Returns `count` points that are evenly spaced along the line, from one end to the other.
pub fn resample(points: [Point], count: Int) -> List<Point> {
  even_positions(points, count).map(position => point_at(points, position))
}

// The same, but with no corner cut. `count` should be enough to put the points close together.
pub fn retrace(points: [Point], count: Int) -> List<Point> {
  pick(points, even_positions(points, count))
}

// A position of 1.5 is halfway from `line[1]` to `line[2]`.
fn point_at(line: [Point], position: F64) -> Point {
  i = index_before(line, position)
  line[i].mix(line[min(i + 1, line.size - 1)], position - F64(i))
}

fn index_before(line: [Point], position: F64) -> Int {
  position.floor().to_int_clamped(0, line.size - 1)
}

fn even_positions(line: [Point], count: Int) -> List<F64> {
  require line.size > 0, count >= 2

  spacing = length(line) / F64(count - 1)
  var positions: List<F64> = [0.0], walked = 0.0
  for i in 1..line.size {
    step = distance(line[i - 1], line[i])
    while positions.size < count - 1 and F64(positions.size) * spacing < walked + step {
      positions.push(F64(i - 1) + (F64(positions.size) * spacing - walked) / step)
    }

    walked += step
  }

  while positions.size < count { positions.push(F64(line.size - 1)) }
  positions
}

// Returns the points at these rising positions. If two would cut a corner, the nearer moves onto
// it.
pub fn pick(line: [Point], positions: [F64]) -> List<Point> {
  var picked = positions.map(position => point_at(line, position))
  for i in 1..picked.size {
    (start, end) = (picked[i - 1], picked[i])
    passed = line[index_before(line, positions[i - 1]) + 1..index_before(line, positions[i]) + 1]
    corner = passed.max_by(p => distance_to_segment(start, end, p).ordered_bits()) else continue
    nearer = if distance(corner, start) < distance(corner, end) { i - 1 } else { i }
    if distance_to_segment(start, end, corner) > 0.5 and 0 < nearer < picked.size - 1 {
      picked[nearer] = corner
    }
  }

  picked
}

// Returns how far `target` is from the nearest part of the line.
pub fn distance_to(points: [Point], target: Point) -> F64 {
  var nearest = F64.infinity()
  for i, end in points {
    nearest = min(nearest, distance_to_segment(points[max(i - 1, 0)], end, target))
  }

  nearest
}

fn distance_to_segment(start: Point, end: Point, target: Point) -> F64 {
  step = end - start
  if step.length_squared() == 0.0 { return distance(start, target) }
  along = ((target - start).dot(step) / step.length_squared()).clamp(0.0, 1.0)
  distance(start + step * along, target)
}

// Returns the `d` of an SVG path. A lone point is given twice, so that it shows as a dot.
pub fn path_data(points: [Point]) -> Text {
  steps = points.map(p => "{p.x.round_to(1)} {p.y.round_to(1)}")
  if steps.size == 1 { "M{steps[0]}L{steps[0]}" } else { "M{steps.join("L")}" }
}

// Whether `target` is inside the line, once its ends are joined.
pub fn encloses(points: [Point], target: Point) -> Bool {
  var is_inside = false
  for i, a in points {
    b = points[(i + 1) % points.size]
    is_level = (a.y > target.y) != (b.y > target.y)
    if is_level and target.x < a.x + (b.x - a.x) * (target.y - a.y) / (b.y - a.y) {
      is_inside = not is_inside
    }
  }

  is_inside
}
