import random
import ./curve { direction, point }
import ./doodles
import ./drawing { Points }
import ./figures {
  dash, four_rays, half_butterfly, hook, house, middle_pose, ruled, sketch, star, unshaken,
}
import ./hand { Pose }
import ./symmetry { kaleidoscope, turn }

fn strokes_of(lines: [Points]) -> List<Stroke> { copy ruled(lines).strokes }

// How far a place is from the first mirror line.
fn off_line(symmetry: Symmetry, place: Point) -> F64 {
  direction(symmetry.tilt).cross(place - symmetry.center).abs()
}

test "if nothing fits, the symmetry is upright at the middle of the box around the strokes" (
  kind: Kind,
) {
  expect best_place(strokes_of([hook]), kind)
    == Symmetry { kind, center: point(630.0, 280.0), tilt: upright }
}

test "half a butterfly starts with an upright mirror, which runs along its body if it has one" {
  expect first_symmetry(strokes_of(half_butterfly))
    == Symmetry { kind: mirror, center: point(720.0, 370.0), tilt: upright }
  found = first_symmetry(strokes_of(half_butterfly + [dash((600.0, 300.0), (604.0, 500.0))]))
  expect found.kind == mirror
  expect off_line(found, point(600.0, 300.0)) < 1.0 and off_line(found, point(604.0, 500.0)) < 1.0
}

test "an object starts with the search's best guess, even one that was only offered" {
  flower = sketch(2, 1.0, hand => doodles.flower(edit hand, middle_pose, 6, 4))
  expect first_symmetry(flower) == search(flower)[0].guess.symmetry
  expect first_symmetry(unshaken([star(5)])).kind == kaleidoscope(5)
}

test "four bare rays get their center and their lines" {
  found = best_place(strokes_of(four_rays), kaleidoscope(4))
  expect distance(found.center, point(600.0, 400.0)) < 2.0 and (4.0 * found.tilt).sin().abs() < 0.02
}

test "one petal turns about its flower's center" {
  strokes =
    sketch(0, 0.0, hand => doodles.flower(edit hand, Pose { ..middle_pose, degrees: 20.0 }, 6, 1))
  found = best_place(strokes, kaleidoscope(6))
  expect distance(found.center, point(600.0, 400.0)) < 2.0
  expect (6.0 * (found.tilt - (-70.0).to_radians())).sin().abs() < 0.1
}

test "a lopsided house gets a mirror down its middle, with or without its windows" {
  found = first_symmetry(strokes_of(house[..each(3, 5)]))
  expect found.kind == mirror
  expect off_line(found, point(600.0, 300.0)) < 15.0 and off_line(found, point(600.0, 650.0)) < 15.0
}

test "any few exact copies of a hook, however far apart, become partners under their own kind" (
  kind: Kind,
  mask: u32,
  degrees: u8,
) {
  set_time_limit(120s)
  truth = Symmetry { kind, center: point(600.0, 400.0), tilt: F64(degrees).to_radians() }
  var copies = List<Points>()
  for i, motion in kind.motions() {
    if i == 0 or (mask >> i) & 1 == 1 { copies.push(truth.carry(motion, hook)) }
  }

  // Two copies that are a flip apart leave the center free to slide along that line.
  turned = kind.motions()[1..kind.order].any(motion => (mask >> motion.steps) & 1 == 1)
  if copies.size < 2 or (copies.size > 2 and not turned) { return }
  strokes = strokes_of(copies)
  guess = pair_up(Pool(strokes), best_place(strokes, kind))
  expect guess.families.map(family => family.members.size) == [copies.size]
  expect guess.closeness() > 0.95
}

test "a shaky figure's symmetry is found wherever the figure is" (seed: u16, degrees: u8) {
  set_time_limit(120s)
  pose = Pose { x: 500.0, y: 420.0, degrees: F64(degrees) }
  order = 4 + seed % 5
  flower = sketch(seed, 1.0, hand => doodles.pinwheel(edit hand, pose, order, order - 1))
  expect distance(best_place(flower, turn(order)).center, point(500.0, 420.0)) < 20.0

  found = best_place(sketch(seed, 1.0, hand => doodles.butterfly(edit hand, pose)), mirror)
  head = point(500.0, 420.0) + direction(F64(degrees).to_radians() + upright) * 100.0
  expect off_line(found, point(500.0, 420.0)) < 15.0 and off_line(found, head) < 20.0
}

type RingCount = Int where 1 <= it <= 3

test "a whole mandala of any kind gets its own center and lines, however crowded it is" (
  seed: u16,
  kind: Kind,
  rings: RingCount,
) {
  set_time_limit(120s)
  if kind.motions().size == 1 { return }
  var dice = random.new(seed), lines = List<Points>()
  truth = Symmetry { kind, center: point(600.0, 400.0), tilt: 0.3 }
  for _ in 0..rings {
    root = point(680.0 + 160.0 * dice.float(), 400.0)
    motif = List.filled_by(4, _ => root + point(dice.float(), dice.float()) * 120.0)
    for motion in kind.motions() { lines.push(truth.carry(motion, motif)) }
  }

  (strokes, pool) = (strokes_of(lines), Pool(strokes_of(lines)))
  found = pair_up(pool, best_place(strokes, kind))
  expect found.strokes.size == strokes.size
  expect found.families.size <= pair_up(pool, truth).families.size
  expect found.closeness() >= pair_up(pool, truth).closeness() - 0.05
}
