// An unsteady hand, which draws the examples and the tests' figures. A seed repeats its slips.
import random
import ./curve { Point, direction, distance, middle, point }
import ./drawing { Drawing, Paper, Points, Style }

// A line, given as a few places that it passes smoothly through. A repeated place is a corner.
pub type Route = List<(F64, F64)>

// Where a figure's own coordinates go on the paper. `degrees` turns it clockwise.
pub data Pose { x: F64, y: F64, scale: F64 = 1.0, degrees: F64 = 0.0 }

// A `shakiness` of 0 is a machine, 1 is someone drawing quickly with a mouse, and 2 is careless.
pub type Hand { pub readonly drawing: Drawing, shakiness: F64, dice: random.Rng }

pub fn Hand.new(paper: Paper, seed: Int, shakiness: F64 = 1.0) -> Hand {
  Hand { drawing: Drawing(paper), shakiness, dice: random.new(seed) }
}

pub fn Hand.draw(edit self, pose: Pose, style: Style, route: Route) {
  heading = direction(pose.degrees.to_radians())
  aimed = route.map(((x, y)) => point(pose.x, pose.y) + point(x, y).rotate(heading) * pose.scale)
  points = through(@miss(aimed)).map(p => point(p.x.round_to(1), p.y.round_to(1)))
  if Points.of(points) is some(line) { @drawing.add(style, line) }
}

// Draws a route, and then its mirror image across the pose's upright.
pub fn Hand.draw_both(edit self, pose: Pose, style: Style, route: Route) {
  @draw(pose, style, route)
  @draw(pose, style, route.map(((x, y)) => (-x, y)))
}

// The whole line comes out a little stretched, turned and shifted, and it wanders on its way.
fn Hand.miss(edit self, aimed: [Point]) -> List<Point> {
  center = middle(aimed)
  reach = aimed.map(p => distance(p, center)).max() else return []
  stretch = point(1.0 + @slip(0.13), 1.0 + @slip(0.13))
  twist = direction(@slip(0.11))
  shift = @slip_any_way(4.0 + 0.06 * reach)
  var drift = point(0.0, 0.0), missed = List<Point>()
  for i, place in aimed {
    if i == 0 or place != aimed[i - 1] { drift = drift * 0.6 + @slip_any_way(0.06 * reach) }
    missed.push(center + shift + drift + (place - center).times(stretch).rotate(twist))
  }

  missed
}

fn Hand.slip(edit self, most: F64) -> F64 { (@dice.float() * 2.0 - 1.0) * most * @shakiness }
fn Hand.slip_any_way(edit self, most: F64) -> Point { point(@slip(most), @slip(most)) }

// Returns a Catmull-Rom spline through the places.
fn through(places: [Point]) -> List<Point> {
  var points: List<Point> = [places.first() else return []]
  for i in 1..places.size {
    (start, end) = (places[i - 1], places[i])
    leaving = start + (end - places[max(i - 2, 0)]) / 6.0
    arriving = end - (places[min(i + 1, places.size - 1)] - start) / 6.0
    steps = distance(start, end).sqrt().ceil().to_int_clamped(0, 20)
    for step in 1..=steps {
      t = F64(step) / F64(steps)
      between = leaving.mix(arriving, t)
      points.push(
        start.mix(leaving, t).mix(between, t).mix(between.mix(arriving.mix(end, t), t), t)
      )
    }
  }

  points
}
