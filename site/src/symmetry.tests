import ./curve { distance, path_data }

const center = point(100.0, 50.0)

test "an upright mirror swaps left and right" {
  fold = Symmetry { kind: mirror, center, tilt: tau / 4.0 }
  expect path_data(fold.carry(Motion { is_flipped: true }, [point(70.0, 5.0), center]))
    == "M130 5L100 50"
}

test "a step of a 4-fold turn is a quarter turn clockwise" {
  pinwheel = Symmetry { kind: turn(4), center }
  expect path_data(pinwheel.carry(Motion { steps: 1 }, [point(130.0, 50.0), center]))
    == "M100 80L100 50"
}

test "motions chain and undo as the points that they move do" (order: Order) {
  kind = kaleidoscope(order)
  symmetry = Symmetry { kind, center, tilt: 0.4 }
  start = point(17.0, 3.0)
  for first in kind.motions() {
    moved = symmetry.transform(first).move(start)
    expect distance(symmetry.transform(kind.undoing(first)).move(moved), start) < 1e-6
    for second in kind.motions() {
      at_once = symmetry.transform(kind.chain(first, second)).move(start)
      expect distance(symmetry.transform(second).move(moved), at_once) < 1e-6
    }
  }
}

test "each mirror line stays put under one of the flips" {
  symmetry = Symmetry { kind: kaleidoscope(5), center, tilt: 0.4 }
  expect symmetry.mirror_angles().size == 5
  for steps, angle in symmetry.mirror_angles() {
    on_line = center + direction(angle) * 40.0
    expect distance(symmetry.transform(Motion { steps, is_flipped: true }).move(on_line), on_line)
      < 1e-6
  }
}
