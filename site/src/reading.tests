// Whole sheets can be read and eased, whatever is on them.
import ./curve { distance, point }
import ./drawing { Paper, Points, Style }
import ./examples { Example }
import ./symmetry { Kind, Symmetry }
import ./wishes { Choice }

test "every step of the slider brings each point nearer to its goal" (example: Example) {
  grouping = interpret(example.draw(:wide)).grouping
  for move in grouping.groups
      .filter(group => not group.is_left_as_drawn)
      .flat_map(group => group.moves) {
    var before = copy move.from
    for ease in 1..=100 {
      now = grouping.show(move.stroke, ease).points
      for i, goal in move.to { expect distance(now[i], goal) <= distance(before[i], goal) }
      before = now
    }
  }
}

test "the garden's stem, leaf, flight path and odd spot are left alone" (paper: Paper) {
  drawing = Example.garden.draw(paper)
  picture = interpret(drawing).grouping.picture(drawing.strokes, 100)
  expect picture.filter(stroke => drawing.strokes.has(stroke)).map(stroke => stroke.id)
    == [9, 10, 11, 17]
}

test "any strokes at all can be read, and they stay finite" (lines: List<List<(u8, u8)>>) {
  set_time_limit(120s)
  var drawing = Drawing(:wide)
  for line in lines[..min(lines.size, 5)] {
    points = Points.of(line.map(((x, y)) => point(F64(x), F64(y)))) else continue

    // Each is drawn twice and then mirrored, so that there are ties and there's a symmetry to find.
    for side in [1.0, 1.0, -1.0] {
      drawing.add(Style {}, points.map(p => point(300.0 + side * p.x, p.y)))
    }
  }

  picture = interpret(drawing).grouping.picture(drawing.strokes, 60)
  expect picture.all(stroke => stroke.points.all(p => p.is_finite()))
}

// A few strokes on a coarse grid, so that there are dots, ties and lines that double back.
type Coordinate = Int where -4 <= it <= 4
type Scribble = List<(Coordinate, Coordinate)> where 1 <= it.size <= 5
type Motif = List<Scribble> where it.size <= 3
type CopyCount = Int where 1 <= it <= 4

test "any motif, copied in any symmetry and with any wish, can be read" (
  motif: Motif,
  kind: Kind,
  copies: CopyCount,
  choice: Choice,
) {
  set_time_limit(120s)
  var drawing = Drawing(:wide)
  around = Symmetry { kind, center: point(600.0, 400.0) }
  for motion in kind.motions()[..min(copies, kind.motions().size)] {
    for scribble in motif {
      points = scribble.map(((x, y)) => around.center + point(F64(x), F64(y)) * 20.0)
      drawing.add(Style {}, around.carry(motion, points))
    }
  }

  wish = Wish { strokes: drawing.strokes.map(stroke => stroke.id), choice }
  reading = interpret(drawing, wishes: [wish])
  evened = reading.grouping.picture(drawing.strokes, 100)
  if choice == :as_drawn {
    expect evened == drawing.strokes and reading.ghosts.is_empty()
  }

  // The motif is within 114 of the center, and evening mustn't fling it across the paper.
  expect evened.all(stroke => stroke.points.all(p => distance(p, around.center) < 200.0))
  expect reading.ghosts.all(
    ghost => drawing.strokes.has(ghost.source) and ghost.points.all(p => p.is_finite())
  )
}
