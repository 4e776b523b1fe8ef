import math { tau }
import ./curve { Point, direction, distance, distance_to, point, resample }
import ./drawing { Paper, Points, Style }
import ./examples { Example }
import ./figures { drawing_of, stray, unshaken }
import ./symmetry { Kind, Symmetry }
import ./wishes { Choice }

test "at the slider's end, a family's strokes are copies under their symmetry" (example: Example) {
  for group in interpret(example.draw(:wide)).grouping.groups {
    motions = group.symmetry.kind.motions()
    for move in group.moves {
      first = group.moves.first_where(it => it.family == move.family) else panic("no family")
      landings =
        motions.count(motion => stray(group.symmetry.carry(motion, first.to), move.to) < 1.5)
      is_alone = group.moves.count(it => it.family == move.family) == 1
      expect if is_alone { landings == motions.size } else { landings >= 1 }
    }
  }
}

test "a stroke doesn't jump as the slider leaves zero" (example: Example) {
  for group in interpret(example.draw(:wide)).grouping.groups {
    for move in group.moves { expect stray(move.from, move.stroke.points) < 2.5 }
  }
}

test "every step of the slider brings each point nearer to its goal" (example: Example) {
  grouping = interpret(example.draw(:wide)).grouping
  for move in grouping.groups.filter(group => not group.is_resting).flat_map(group => group.moves) {
    var before = copy move.from
    for ease in 1..=100 {
      now = grouping.show(move.stroke, ease).points
      for i, goal in move.to { expect distance(now[i], goal) <= distance(before[i], goal) }
      before = now
    }
  }
}

test "a small wing and a large one meet halfway, and keep their corners" {
  drawing = drawing_of(unshaken([
    [(20, -80), (180, 0), (180, 0), (20, 80)],
    [(-20, 100), (-220, 0), (-220, 0), (-20, -100)],
  ]))
  grouping = interpret(drawing).grouping
  axis = grouping.groups[0].symmetry.center.x
  expect axis.is_near(590.0, 1.0)
  for i, side in [1.0, -1.0] {
    halfway =
      [(20.0, -90.0), (200.0, 0.0), (20.0, 90.0)].map(((x, y)) => point(axis + side * x, 400.0 + y))
    expect stray(grouping.show(drawing.strokes[i], 100).points, halfway) < 3.0
  }
}

test "the garden's stem, leaf, flight path and odd spot are left alone" (paper: Paper) {
  drawing = Example.garden.draw(paper)
  picture = interpret(drawing).grouping.picture(drawing.strokes, 100)
  expect picture.filter(stroke => drawing.strokes.has(stroke)).map(stroke => stroke.id)
    == [9, 10, 11, 17]
}

test "any strokes at all can be read, and they stay finite" (lines: List<List<(u8, u8)>>) {
  set_time_limit(120s)
  var drawing = Drawing(:wide)
  for line in lines[..min(lines.size, 5)] {
    points = Points.of(line.map(((x, y)) => point(F64(x), F64(y)))) else continue

    // Each is drawn twice and then mirrored, so that there are ties and there's a symmetry to find.
    for side in [1.0, 1.0, -1.0] {
      drawing.add(Style {}, points.map(p => point(300.0 + side * p.x, p.y)))
    }
  }

  picture = interpret(drawing).grouping.picture(drawing.strokes, 60)
  expect picture.all(stroke => stroke.points.all(p => p.is_finite()))
}

test "a tremor that both copies have is ironed out" {
  var drawing = Drawing(:wide)
  for side in [1.0, -1.0] {
    shaky =
      List.filled_by(41, i => point(600.0 + side * (20.0 + F64(i) * 5.0), 400.0 + F64(i % 2) * 2.0))
    drawing.add(Style {}, shaky + [point(600.0 + side * 190.0, 520.0)])
  }

  evened = interpret(drawing).grouping.show(drawing.strokes[0], 100).points
  level_part = evened.filter(p => 650.0 < p.x < 780.0)
  expect level_part.size > 20 and level_part.all(p => p.y.is_near(401.0, 0.3))
}

test "petals keep the opening at their base, and a flower's center is closed" {
  flower = interpret(Example.garden.draw(:wide)).grouping.groups[1]
  is_closed = flower.moves.map(move => move.to[0] == move.to[move.to.size - 1])
  expect is_closed == flower.ids().map(id => id == 12)
}

// Draws a line and its exact mirror image, and returns the line before and after it's evened.
fn even_beside_image(line: Points) -> (List<Point>, List<Point>) {
  var drawing = Drawing(:wide)
  for side in [1.0, -1.0] {
    drawing.add(Style {}, line.map(p => point(600.0 + side * (130.0 + p.x), 400.0 + p.y)))
  }

  drawn = drawing.strokes[0]
  grouping = interpret(drawing).grouping
  expect grouping.has(drawn.id)
  (resample(drawn.points, 200), copy grouping.show(drawn, 100).points)
}

const leaf: List<Point> = [
  point(0.0, 70.0), point(60.0, 0.0), point(0.0, -120.0), point(-60.0, 0.0), point(0.0, 70.0),
]

fn spiral(inner: F64, outer: F64, turns: F64) -> Points {
  List.filled_by(601, i => {
    share = F64(i) / 600.0
    direction(tau * turns * share) * (inner + (outer - inner) * share)
  })
}

test "a pair of leaves keep their stalks" {
  (drawn, evened) = even_beside_image([point(0.0, 120.0)] + leaf)
  expect distance_to(evened, drawn[0]) < 10.0
}

test "a pair of spirals get no line from their middle to their end" {
  (drawn, evened) = even_beside_image(spiral(0.0, 140.0, 10.0))
  expect distance(evened[0], evened[evened.size - 1]).is_near(distance(drawn[0], drawn[199]), 10.0)
}

type TailLength = Int where 55 <= it <= 120
type InnerRadius = Int where 0 <= it <= 50
type QuarterTurns = Int where 8 <= it <= 48

test "a loop that's already even with its partner keeps a tail that leaves it in any direction" (
  size: TailLength,
  bearing: u8,
  is_tail_first: Bool,
) {
  tip = leaf[0] + direction(tau * F64(bearing) / 512.0) * F64(size)
  (drawn, evened) = even_beside_image(if is_tail_first { [tip] + leaf } else { leaf + [tip] })

  // A tail that stays near the loop may be the pen running over, and it's fair to trim that.
  if distance_to(leaf, tip) > 50.0 { expect stray(drawn, evened) < 20.0 }
}

test "a spiral that's already even with its partner keeps both of its ends" (
  inner: InnerRadius,
  quarters: QuarterTurns,
) {
  set_time_limit(120s)
  (drawn, evened) = even_beside_image(spiral(F64(inner), 140.0, F64(quarters) / 4.0))
  expect distance(evened[0], drawn[0]) < 10.0
  expect distance(evened[evened.size - 1], drawn[199]) < 10.0
}

// A few strokes on a coarse grid, so that there are dots, ties and lines that double back.
type Coordinate = Int where -4 <= it <= 4
type Scribble = List<(Coordinate, Coordinate)> where 1 <= it.size <= 5
type Motif = List<Scribble> where it.size <= 3
type CopyCount = Int where 1 <= it <= 4

test "any motif, copied in any symmetry and with any wish, can be read" (
  motif: Motif,
  kind: Kind,
  copies: CopyCount,
  choice: Choice,
) {
  set_time_limit(120s)
  var drawing = Drawing(:wide)
  around = Symmetry { kind, center: point(600.0, 400.0) }
  for motion in kind.motions()[..min(copies, kind.motions().size)] {
    for scribble in motif {
      points = scribble.map(((x, y)) => around.center + point(F64(x), F64(y)) * 20.0)
      drawing.add(Style {}, around.carry(motion, points))
    }
  }

  wish = Wish { strokes: drawing.strokes.map(stroke => stroke.id), choice }
  reading = interpret(drawing, wishes: [wish])
  evened = reading.grouping.picture(drawing.strokes, 100)
  if choice == :as_drawn {
    expect evened == drawing.strokes and reading.ghosts.is_empty()
  }

  // The motif is within 114 of the center, and evening mustn't fling it across the paper.
  expect evened.all(stroke => stroke.points.all(p => distance(p, around.center) < 200.0))
  expect reading.ghosts.all(
    ghost => drawing.strokes.has(ghost.source) and ghost.points.all(p => p.is_finite())
  )
}
