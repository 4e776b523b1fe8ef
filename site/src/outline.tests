import math { tau }
import ./curve { direction }
import ./symmetry { Motion, Symmetry, mirror, stay }

const upright = Symmetry { kind: mirror, center: point(0.0, 0.0), tilt: tau / 4.0 }
const flip = Motion { is_flipped: true }
const hook: List<Point> = [point(20.0, 0.0), point(150.0, 30.0), point(120.0, 110.0)]

fn mirror_mismatch(left: [Point], right: [Point]) -> F64 {
  Outline(left).mismatch(Outline(right), upright.transform(flip))
}

fn egg(from: F64) -> List<Point> {
  List.filled_by(41, i => {
    point(150.0, 0.0) + direction(from + tau * F64(i) / 40.0).times(point(90.0, 40.0))
  })
}

test "a mirror image matches, whichever end it was begun at" {
  image = upright.carry(flip, hook)
  expect mirror_mismatch(hook, image) < 1e-6 and mirror_mismatch(hook, image.reversed()) < 1e-6
}

test "a ring matches wherever it was begun" {
  from = each(0.0, 1.0, 2.5, 4.0)
  expect mirror_mismatch(egg(0.0), upright.carry(flip, egg(from))) < 0.3
}

test "a copy that's unflipped, misplaced or another shape doesn't match" {
  expect mirror_mismatch(hook, hook.map(p => p - point(210.0, 0.0))) > 1.0
  expect mirror_mismatch(hook, upright.carry(flip, hook).map(p => p + point(0.0, 90.0))) > 1.0
  expect mirror_mismatch(hook, upright.carry(flip, egg(0.0))) > 1.0
}

test "a dot matches itself" {
  dot = Outline([point(5.0, 5.0)])
  expect dot.is_plain and dot.mismatch(dot, upright.transform(stay)) == 0.0
}

expect Outline(hook[..2]).is_plain and not Outline(hook).is_plain and not Outline(egg(0.0)).is_plain
expect Outline(hook).gap(Outline([point(180.0, 150.0)])).is_near(50.0, 3.0)
