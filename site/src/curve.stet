// The geometry of a line that's drawn through a list of points.
import vectors

// A place on the paper, or a step across it. y points down.
pub type Point = vectors.Vec2<F64>

pub fn point(x: F64, y: F64) -> Point { vectors.vec2(x, y) }
pub fn distance(a: Point, b: Point) -> F64 { (a - b).length() }

// Returns a step of length 1. Angles are in radians, clockwise from the right.
pub fn direction(angle: F64) -> Point { point(angle.cos(), angle.sin()) }
pub fn angle_of(step: Point) -> F64 { step.y.atan2(step.x) }

// Whether two lines go through just the same points, in whatever order.
pub spec fn have_same_points(a: [Point], b: [Point]) -> Bool {
  (every p in a {
    any q in b { identical(p, q) }
  })
    and (every q in b {
      any p in a { identical(p, q) }
    })
}

pub fn length(points: [Point]) -> F64 {
  var total = 0.0
  for i in 1..points.size { total += distance(points[i - 1], points[i]) }
  total
}

pub fn middle(points: [Point]) -> Point {
  var total = point(0.0, 0.0)
  for p in points { total += p }
  total / F64(max(points.size, 1))
}

pub fn farthest(points: [Point], center: Point) -> F64 {
  points.map(p => distance(p, center)).max() else 0.0
}

// Returns `count` points that are evenly spaced along the line, from one end to the other.
pub fn resample(points: [Point], count: Int) -> List<Point> {
  require points.size > 0, count >= 2

  spacing = length(points) / F64(count - 1)
  var samples: List<Point> = [points[0]], walked = 0.0
  for i in 1..points.size {
    step = distance(points[i - 1], points[i])
    while samples.size < count - 1 and F64(samples.size) * spacing < walked + step {
      samples.push(points[i - 1].mix(points[i], (F64(samples.size) * spacing - walked) / step))
    }

    walked += step
  }

  while samples.size < count { samples.push(points[points.size - 1]) }
  samples
}

// Returns how far `target` is from the nearest part of the line.
pub fn distance_to(points: [Point], target: Point) -> F64 {
  var nearest = F64.infinity()
  for i, end in points {
    nearest = min(nearest, distance_to_segment(points[max(i - 1, 0)], end, target))
  }

  nearest
}

fn distance_to_segment(start: Point, end: Point, target: Point) -> F64 {
  step = end - start
  if step.length_squared() == 0.0 { return distance(start, target) }
  along = ((target - start).dot(step) / step.length_squared()).clamp(0.0, 1.0)
  distance(start + step * along, target)
}

// Returns the `d` of an SVG path. A lone point is given twice, so that it shows as a dot.
pub fn path_data(points: [Point]) -> Text {
  steps = points.map(p => "{p.x.round_to(1)} {p.y.round_to(1)}")
  if steps.size == 1 { "M{steps[0]}L{steps[0]}" } else { "M{steps.join("L")}" }
}

// Whether `target` is inside the line, once its ends are joined.
pub fn encloses(points: [Point], target: Point) -> Bool {
  var is_inside = false
  for i, a in points {
    b = points[(i + 1) % points.size]
    is_level = (a.y > target.y) != (b.y > target.y)
    if is_level and target.x < a.x + (b.x - a.x) * (target.y - a.y) / (b.y - a.y) {
      is_inside = not is_inside
    }
  }

  is_inside
}
