import math { tau }
import ./curve { direction }
import ./symmetry { Motion, Symmetry, mirror }

const y_axis = Symmetry { kind: mirror, center: point(0.0, 0.0), tilt: tau / 4.0 }
const flip = Motion { is_flipped: true }
const elbow: List<Point> = [point(20.0, 0.0), point(150.0, 30.0), point(120.0, 110.0)]

fn mirror_mismatch(left: [Point], right: [Point]) -> F64 {
  Outline(left).mismatch(Outline(right), y_axis.transform(flip))
}

fn egg(from: F64) -> List<Point> {
  List.filled_by(41, i => {
    point(150.0, 0.0) + direction(from + tau * F64(i) / 40.0).times(point(90.0, 40.0))
  })
}

test "a mirror image matches, whichever end it was begun at" {
  image = y_axis.carry(flip, elbow)
  expect mirror_mismatch(elbow, image) < 1e-6 and mirror_mismatch(elbow, image.reversed()) < 1e-6
}

test "a ring matches wherever it was begun" {
  from = each(0.0, 1.0, 2.5, 4.0)
  expect mirror_mismatch(egg(0.0), y_axis.carry(flip, egg(from))) < 0.3
}

test "a copy that's unflipped, misplaced or another shape doesn't match" {
  expect mirror_mismatch(elbow, elbow.map(p => p - point(210.0, 0.0))) > 1.0
  expect mirror_mismatch(elbow, y_axis.carry(flip, elbow).map(p => p + point(0.0, 90.0))) > 1.0
  expect mirror_mismatch(elbow, y_axis.carry(flip, egg(0.0))) > 1.0
}

test "a line lies on one that's close to it, but not on one that's farther, or much shorter" {
  (line, beside) = (Outline(elbow), Outline(elbow.map(p => p + point(0.0, 20.0))))
  expect line.offset_from(line, 1.0) == 0.0
  expect line.lies_on(beside, 0.8) and not line.lies_on(beside, 0.4)
  expect line.offset_from(Outline([line.middle]), 1.0) == F64.infinity()
}

test "a dot matches itself" {
  dot = Outline([point(5.0, 5.0)])
  expect dot.is_plain and dot.mismatch(dot, unmoved) == 0.0
}

expect Outline(elbow[..2]).is_plain
  and not Outline(elbow).is_plain
  and not Outline(egg(0.0)).is_plain

expect Outline(elbow).gap(Outline([point(180.0, 150.0)])).is_near(50.0, 3.0)
