import math { tau }
import ./curve { point }
import ./doodles
import ./figures { middle_pose, sketch, traced }
import ./hand { Pose, Route }
import ./symmetry { mirror, turn }

const upright = Symmetry { kind: mirror, center: point(600.0, 400.0), tilt: tau / 4.0 }

fn hook(x: F64, side: F64) -> Route {
  [(x * side, 0), ((x + 90.0) * side, 20), ((x + 60.0) * side, 90)]
}

test "a guess takes in the whole butterfly, but not a heart that's far down the same line" {
  pool = Pool(sketch(3, 0.5, hand => {
    doodles.butterfly(edit hand, middle_pose)
    doodles.heart(edit hand, Pose { x: 600.0, y: 900.0 })
  }))

  guess = grow(pool, upright, 1) else panic("no guess")
  expect guess.strokes.sorted() == [0, 1, 2, 3, 4, 5, 6, 7, 8]
}

test "one pair is enough, unless it's far apart or plain" {
  expect grow(Pool(traced([hook(30.0, 1.0), hook(30.0, -1.0)])), upright, 0) is not none
  expect grow(Pool(traced([hook(150.0, 1.0), hook(150.0, -1.0)])), upright, 0) is none
  expect grow(Pool(traced([[(20, 0), (90, 90)], [(-20, 0), (-90, 90)]])), upright, 0) is none
}

test "two petals don't suggest a center, and three do" {
  petals = each(2, 3)
  pool = Pool(sketch(1, 0.5, hand => doodles.flower(edit hand, middle_pose, 6, petals)))
  expect (grow(pool, Symmetry { ..upright, kind: turn(6) }, 1) is not none) == (petals == 3)
}
