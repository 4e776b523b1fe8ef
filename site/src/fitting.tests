import ./curve { distance }
import ./drawing { Points, Stroke, Style }
import ./symmetry { Motion, kaleidoscope }

const bend: List<Point> = [point(420.0, 300.0), point(550.0, 330.0), point(520.0, 410.0)]
const center = point(400.0, 250.0)

fn images_of_bend(symmetry: Symmetry) -> Pool {
  Pool(symmetry.kind.motions().map(motion => {
    points = Points.of(symmetry.carry(motion, bend)) else panic("no points")
    Stroke { id: 0, style: Style {}, points }
  }))
}

test "two mirror images give back their mirror" {
  tilt = each(-1.2, 0.0, 0.3, 1.5)
  pool = images_of_bend(Symmetry { kind: mirror, center, tilt })
  found = mirror_between(pool.outlines[0], pool.outlines[1])
  expect found.tilt.is_near(tilt, 1e-6)
  expect (found.center - center).cross(direction(tilt)).abs() < 1e-6
}

test "two neighbors give back their center" {
  order = Order.of(each(2..=12)) else panic("no such order")
  pool = images_of_bend(Symmetry { kind: turn(order), center })
  expect distance(turn_between(pool.outlines[0], pool.outlines[1], order).center, center) < 1e-6
}

test "a kaleidoscope that's a little off is put right" {
  kind = kaleidoscope(3)
  pool = images_of_bend(Symmetry { kind, center, tilt: 0.3 })
  links = List.filled_by(5, i => Link { from: 0, to: i + 1, motion: kind.motions()[i + 1] })
  found = refit(pool, Symmetry { kind, center: center + point(9.0, -7.0), tilt: 0.4 }, links)
  expect distance(found.center, center) < 1e-6 and found.tilt.is_near(0.3, 1e-6)
}
