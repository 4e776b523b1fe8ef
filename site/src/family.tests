import math { tau }
import ./doodles { oval }
import ./figures { middle_pose, paper_middle, sketch, unshaken, upright_at_middle }
import ./symmetry { kaleidoscope, mirror }

fn members_of(family: Family?) -> List<Int> {
  (family else return []).members.map(it => it.stroke).sorted()
}

test "a wing pairs with its mirror image, the body with itself, and the odd spot with nothing" {
  pool = Pool(sketch(1, 1.0, hand => doodles.butterfly(edit hand, middle_pose)))
  expect [1, 4, 0, 9].map(first => members_of(gather(pool, upright_at_middle(mirror), first, [])))
    == [[1, 2], [3, 4], [0], []]
  expect gather(pool, upright_at_middle(mirror), 1, [2]) is none
}

test "four petals fill four sixths of a kaleidoscope, since each is its own mirror image" {
  pool = Pool(sketch(1, 0.5, hand => doodles.flower(edit hand, middle_pose, 6, 4)))
  petals = gather(pool, upright_at_middle(kaleidoscope(6)), 1, []) else panic("no family")
  expect members_of(petals) == [1, 2, 3, 4] and petals.own_motions == [Motion { is_flipped: true }]
  expect petals.fullness(kaleidoscope(6)) == 4.0 / 6.0
}

test "a pinwheel's blades aren't their own mirror images" {
  pool = Pool(sketch(1, 0.5, hand => doodles.pinwheel(edit hand, middle_pose, 5, 5)))
  symmetry = Symmetry { kind: kaleidoscope(5), center: paper_middle, tilt: tau / 4.0 + 0.25 }
  expect gather(pool, symmetry, 0, [])?.own_motions == some([])
}

test "an outer ring isn't the partner of an inner one" {
  pool = Pool(unshaken([oval(0.0, 0.0, 100.0, 100.0), oval(0.0, 0.0, 120.0, 120.0)]))
  expect members_of(gather(pool, upright_at_middle(mirror), 0, [])) == [0]
}

test "a whisker with no partner doesn't take its neighbor's" {
  pool = Pool(unshaken([[(50, 25), (250, 40)], [(50, 0), (250, 0)], [(-50, 0), (-250, 0)]]))
  expect gather(pool, upright_at_middle(mirror), 0, []) is none
  expect members_of(gather(pool, upright_at_middle(mirror), 1, [])) == [1, 2]
}
