import ./doodles
import ./figures { middle_pose, sketch, unshaken, upright_at_middle }
import ./hand { Pose, Route }
import ./symmetry { mirror, turn }

const fold = upright_at_middle(mirror)

fn crook(x: F64, side: F64) -> Route {
  [(x * side, 0), ((x + 90.0) * side, 20), ((x + 60.0) * side, 90)]
}

test "a guess takes in the whole butterfly, but not a heart that's far down the same line" {
  pool = Pool(sketch(3, 0.5, hand => {
    doodles.butterfly(edit hand, middle_pose)
    doodles.heart(edit hand, Pose { x: 600.0, y: 900.0 })
  }))

  guess = grow(pool, fold, 1) else panic("no guess")
  expect guess.strokes.sorted() == [0, 1, 2, 3, 4, 5, 6, 7, 8]
}

test "one pair is enough, unless it's far apart or plain" {
  expect grow(Pool(unshaken([crook(30.0, 1.0), crook(30.0, -1.0)])), fold, 0) is not none
  expect grow(Pool(unshaken([crook(150.0, 1.0), crook(150.0, -1.0)])), fold, 0) is none
  expect grow(Pool(unshaken([[(20, 0), (90, 90)], [(-20, 0), (-90, 90)]])), fold, 0) is none
}

test "two petals don't suggest a center, and three do" {
  petals = each(2, 3)
  pool = Pool(sketch(1, 0.5, hand => doodles.flower(edit hand, middle_pose, 6, petals)))
  expect (grow(pool, upright_at_middle(turn(6)), 1) is not none) == (petals == 3)
}
