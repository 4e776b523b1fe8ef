import ./curve { distance_to, point }
import ./drawing { Points }
import ./figures { ruled }
import ./reading { interpret }
import ./symmetry { mirror }

fn beside_image(line: Points) -> List<Points> { [line, line.map(p => point(1200.0 - p.x, p.y))] }

// Returns the farthest that any of the lines passes from one of its corners, at a few settings.
fn worst_miss(lines: [Points]) -> F64 {
  drawing = ruled(lines)
  grouping = interpret(drawing).grouping
  var worst = 0.0
  for ease in [1, 50, 100] {
    for i, shown in grouping.picture(drawing.strokes, ease) {
      for corner in lines[i] { worst = max(worst, distance_to(shown.points, corner)) }
    }
  }

  worst
}

test "two wings that are shaded back and forth keep their corners" {
  shading = beside_image(
    List.filled_by(
      61,
      i => point(if i % 2 == 0 { 640.0 } else { 900.0 - F64(i) }, 300.0 + 3.0 * F64(i)),
    )
  )

  expect interpret(ruled(shading)).grouping.groups.map(it => (it.symmetry.kind, it.moves.size))
    == [(mirror, 2)]
  expect worst_miss(shading) <= 4.0
}
