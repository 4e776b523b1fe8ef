import math { tau }
import ./curve { direction, point, retrace }

fn arc(turns: F64) -> List<Point> {
  List.filled_by(61, i => direction(tau * turns * F64(i) / 60.0) * 100.0)
}

test "a circle is a ring, whether it stops short or runs over" {
  turns = each(0.9, 1.0, 1.1, 1.25)
  ring = ring_of(arc(turns), 40, resample) else panic("it isn't a ring")
  expect ring.size == 40 and ring.all(p => p.length().is_near(100.0, 6.0))
  expect length(ring + [ring[0]]).is_near(tau * 100.0, 20.0)
}

expect ring_of(arc(0.7), 40, resample) is none
expect ring_of([point(0.0, 0.0), point(90.0, 0.0)], 40, resample) is none
expect ring_of([point(3.0, 3.0)], 40, resample) is none

test "a stalk that the pen goes up and comes back down isn't taken for the pen running over" {
  leaf = [
    point(2.0, 0.0), point(0.0, -70.0), point(25.0, -140.0), point(0.0, -210.0),
    point(-25.0, -140.0), point(1.0, -70.0), point(-2.0, 0.0),
  ]
  ring = ring_of(leaf, 100, retrace) else panic("it isn't a ring")
  expect distance_to(ring, leaf[0]) < 1.0
}
