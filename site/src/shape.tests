// The shared shape is a fair average that keeps its corners. Whether it's closed is tested in
// openings.tests, and its loops and branches in routes.tests.
import math { tau }
import random
import ./curve { direction, distance_to, length, point }
import ./drawing { Drawing, Points, Style }
import ./examples { Example }
import ./figures { drawing_of, mirrored, ruled, stray, unshaken }
import ./grouping { Ease }
import ./reading { interpret }
import ./symmetry { Symmetry, mirror, turn }

test "at the slider's end, a family's strokes are copies under their symmetry" (example: Example) {
  for group in interpret(example.draw(:wide)).grouping.groups {
    motions = group.symmetry.kind.motions()
    for move in group.moves {
      first = group.moves.first_where(it => it.family == move.family) else panic("no family")
      landings =
        motions.count(motion => stray(group.symmetry.carry(motion, first.to), move.to) < 1.5)
      is_alone = group.moves.count(it => it.family == move.family) == 1
      expect if is_alone { landings == motions.size } else { landings >= 1 }
    }
  }
}

test "a stroke doesn't jump as the slider leaves zero" (example: Example) {
  for group in interpret(example.draw(:wide)).grouping.groups {
    for move in group.moves { expect stray(move.from, move.stroke.points) < 2.5 }
  }
}

test "a small wing and a large one meet halfway, and keep their corners" {
  drawing = drawing_of(unshaken([
    [(20, -80), (180, 0), (180, 0), (20, 80)],
    [(-20, 100), (-220, 0), (-220, 0), (-20, -100)],
  ]))
  grouping = interpret(drawing).grouping
  axis = grouping.groups[0].symmetry.center.x
  expect axis.is_near(590.0, 1.0)
  for i, side in [1.0, -1.0] {
    halfway =
      [(20.0, -90.0), (200.0, 0.0), (20.0, 90.0)].map(((x, y)) => point(axis + side * x, 400.0 + y))
    expect stray(grouping.show(drawing.strokes[i], 100).points, halfway) < 3.0
  }
}

test "a tremor that both copies have is ironed out" {
  var drawing = Drawing(:wide)
  for side in [1.0, -1.0] {
    shaky =
      List.filled_by(41, i => point(600.0 + side * (20.0 + F64(i) * 5.0), 400.0 + F64(i % 2) * 2.0))
    drawing.add(Style {}, shaky + [point(600.0 + side * 190.0, 520.0)])
  }

  evened = interpret(drawing).grouping.show(drawing.strokes[0], 100).points
  level_part = evened.filter(p => 650.0 < p.x < 780.0)
  expect level_part.size > 20 and level_part.all(p => p.y.is_near(401.0, 0.3))
}

fn beside_image(line: Points) -> List<Points> { [line, mirrored(line)] }

// Returns the farthest that any of the lines passes from one of its corners, at these settings.
fn worst_miss(lines: [Points], settings: [Ease] = [1, 50, 100]) -> F64 {
  drawing = ruled(lines)
  grouping = interpret(drawing).grouping
  var worst = 0.0
  for ease in settings {
    for i, shown in grouping.picture(drawing.strokes, ease) {
      for corner in lines[i] { worst = max(worst, distance_to(shown.points, corner)) }
    }
  }

  worst
}

test "two wings that are shaded back and forth keep their corners" {
  shading = beside_image(
    List.filled_by(
      61,
      i => point(if i % 2 == 0 { 640.0 } else { 900.0 - F64(i) }, 300.0 + 3.0 * F64(i)),
    )
  )

  expect interpret(ruled(shading)).grouping.groups.map(it => (it.symmetry.kind, it.moves.size))
    == [(mirror, 2)]
  expect worst_miss(shading) <= 4.0
}

type Pattern = shading | there_and_back | stitches | scribble | run_over
type CornerCount = Int where 3 <= it <= 70

// Returns a line of sharp corners, to the right of the paper's middle.
fn corners_of(pattern: Pattern, most: Int, seed: Int) -> Points {
  var dice = random.new(seed)
  (width, step, slant) = (60.0 + 200.0 * dice.float(), 1.0 + 3.0 * dice.float(), dice.below(2))
  count = if pattern == :run_over { 4 + most % 8 } else { most }
  List.filled_by(count, i => {
    across = F64(i % 2) * (width - F64(slant * i) * 0.5)
    point(640.0, 300.0) + match pattern {
      :shading => point(across, step * F64(i))
      :there_and_back => point(across, step * F64(min(2 * i, 2 * (count - i) - 1)))
      :stitches => point(step * F64(i), F64(i % 2) * width / 20.0 + 0.03 * F64(i * i))
      :scribble => point(dice.float(), dice.float()) * width
      :run_over => {
        // It goes round a lopsided polygon, and on past its start, a little farther out.
        angle = tau * F64(i) / F64(max(count - 2, 3))
        radius = width * (0.4 + 0.15 * (2.0 * angle).cos() + 0.1 * (3.0 * angle + 1.0).sin())
        point(0.6 * width, 0.0) + direction(angle) * (radius + 3.0 * step * F64(i) / F64(count))
      }
    }
  })
}

test "exact copies keep their corners, whatever their pattern, length, symmetry and direction" (
  pattern: Pattern,
  count: CornerCount,
  seed: u16,
  copies: Copies,
  is_reversed: Bool,
) {
  set_time_limit(120s)
  expect worst_miss(copied(corners_of(pattern, count, seed), copies, is_reversed)) <= 4.0
}

type Copies = mirrored | half_turned | turned_thrice

fn copied(line: Points, copies: Copies, is_reversed: Bool) -> List<Points> {
  kind = match copies {
    :mirrored => mirror
    :half_turned => turn(2)
    :turned_thrice => turn(3)
  }

  symmetry = Symmetry { kind, center: point(600.0, 350.0), tilt: tau / 4.0 }
  original = if is_reversed { line.reversed() } else { line }
  [line] + kind.motions()[1..].map(motion => symmetry.carry(motion, original))
}

// Moves each corner sideways by up to `most`.
fn unsteady(lines: [Points], seed: Int, most: F64) -> List<Points> {
  var dice = random.new(seed)
  lines.map(line => line.map(p => p + point(most * dice.float(), 0.0)))
}

test "copies that differ keep their corners as the slider leaves zero" (
  pattern: Pattern,
  count: CornerCount,
  seed: u16,
) {
  set_time_limit(120s)
  lines = unsteady(beside_image(corners_of(pattern, count, seed)), seed, 20.0)
  expect worst_miss(lines, settings: [1]) <= 4.0
}

// Each pass is from about 230 to 260 long.
fn shading_of(passes: Int) -> Points {
  List.filled_by(passes + 1, i => {
    share = F64(i) / F64(passes)
    point(if i % 2 == 0 { 640.0 } else { 900.0 - 30.0 * share }, 200.0 + 360.0 * share)
  })
}

test "long shading that's done by hand meets its partner's pass for pass" {
  set_time_limit(120s)
  shading = beside_image(shading_of(each(40, 80)))
  misses = List.filled_by(4, seed => worst_miss(unsteady(shading, seed, 10.0)))

  // Two corners that are up to 10 apart should each go halfway. The search doesn't pair every try.
  expect misses.all(miss => miss <= 5.0 + 4.0) and misses.any(miss => miss > 1.0)
}

test "strokes of up to 30,000 units are evened, and longer ones get no group and no ghost" {
  set_time_limit(120s)
  (within, beyond) = (shading_of(122), shading_of(123))
  expect length(within) < 30_000.0 < length(beyond)
  expect interpret(ruled(beside_image(within))).grouping.groups.size == 1
  expect worst_miss(beside_image(within)) <= 4.0
  expect interpret(ruled(beside_image(beyond))).grouping.groups.is_empty()

  wings = beside_image([point(620.0, 190.0), point(920.0, 150.0), point(880.0, 580.0)])
  expect interpret(ruled(wings + [within])).ghosts.size == 1
  expect interpret(ruled(wings + [beyond])).ghosts.is_empty()
}

test "exact copies of a smooth loop are still closed, and trimmed where the pen ran over" {
  egg: Points = List.filled_by(89, i => {
    reach = 1.0 + 0.001 * F64(i)
    point(720.0, 400.0) + direction(tau * F64(i) / 80.0).times(point(100.0, 40.0)) * reach
  })

  [ours, theirs] =
    interpret(ruled(beside_image(egg))).grouping.groups[0].moves else panic("no pair")
  expect ours.to.first() == ours.to.last() and theirs.to.first() == theirs.to.last()
  expect length(ours.to) < 0.95 * length(egg)
}
