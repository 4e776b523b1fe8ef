import math { tau }
import random
import ./curve { direction, distance_to, point }
import ./drawing { Points }
import ./figures { ruled }
import ./reading { interpret }
import ./symmetry { Symmetry, mirror, turn }

fn beside_image(line: Points) -> List<Points> { [line, line.map(p => point(1200.0 - p.x, p.y))] }

// Returns the farthest that any of the lines passes from one of its corners, at a few settings.
fn worst_miss(lines: [Points]) -> F64 {
  drawing = ruled(lines)
  grouping = interpret(drawing).grouping
  var worst = 0.0
  for ease in [1, 50, 100] {
    for i, shown in grouping.picture(drawing.strokes, ease) {
      for corner in lines[i] { worst = max(worst, distance_to(shown.points, corner)) }
    }
  }

  worst
}

test "two wings that are shaded back and forth keep their corners" {
  shading = beside_image(
    List.filled_by(
      61,
      i => point(if i % 2 == 0 { 640.0 } else { 900.0 - F64(i) }, 300.0 + 3.0 * F64(i)),
    )
  )

  expect interpret(ruled(shading)).grouping.groups.map(it => (it.symmetry.kind, it.moves.size))
    == [(mirror, 2)]
  expect worst_miss(shading) <= 4.0
}

type Pattern = shading | there_and_back | stitches | scribble | run_over
type CornerCount = Int where 3 <= it <= 70

// Returns a line of sharp corners, to the right of the paper's middle.
fn corners_of(pattern: Pattern, count: Int, seed: Int) -> Points {
  var dice = random.new(seed)
  (width, step, slant) = (60.0 + 200.0 * dice.float(), 1.0 + 3.0 * dice.float(), dice.below(2))
  List.filled_by(count, i => {
    across = F64(i % 2) * (width - F64(slant * i) * 0.5)
    point(640.0, 300.0) + match pattern {
      :shading => point(across, step * F64(i))
      :there_and_back => point(across, step * F64(min(2 * i, 2 * (count - i) - 1)))
      :stitches => point(step * F64(i), F64(i % 2) * width / 20.0 + 0.03 * F64(i * i))
      :scribble => point(dice.float(), dice.float()) * width
      :run_over => {
        // It goes round a polygon, and on past its start, a little farther out.
        angle = tau * F64(i) / F64(max(count - 2, 3))
        point(0.6 * width, 0.0)
          + direction(angle) * (0.5 * width + 3.0 * step * F64(i) / F64(count))
      }
    }
  })
}

test "exact copies keep their corners, whatever their pattern, length, symmetry and direction" (
  pattern: Pattern,
  count: CornerCount,
  seed: u16,
  copies: Copies,
  is_reversed: Bool,
) {
  set_time_limit(120s)
  expect worst_miss(copied(corners_of(pattern, count, seed), copies, is_reversed)) <= 4.0
}

type Copies = mirrored | half_turned | turned_thrice

fn copied(line: Points, copies: Copies, is_reversed: Bool) -> List<Points> {
  kind = match copies {
    :mirrored => mirror
    :half_turned => turn(2)
    :turned_thrice => turn(3)
  }

  symmetry = Symmetry { kind, center: point(600.0, 350.0), tilt: tau / 4.0 }
  original = if is_reversed { line.reversed() } else { line }
  [line] + kind.motions()[1..].map(motion => symmetry.carry(motion, original))
}
