import ./curve { distance_to, length, point, resample }
import ./doodles
import ./drawing { Points }
import ./figures { dash, fir, grass, ruled, six_rays, sketch, sprinkles }
import ./grouping { Group }
import ./hand { Pose }
import ./reading { interpret }

// Returns each card's symmetry, with its numbers of strokes and of ghosts.
fn cards_and_ghosts(lines: [Points]) -> List<(Text, Int, Int)> {
  reading = interpret(ruled(lines))
  List.filled_by(reading.grouping.groups.size, i => {
    group = reading.grouping.groups[i]
    (group.symmetry.kind.label(), group.moves.size, reading.ghosts.count(ghost => ghost.group == i))
  })
}

test "four stray dashes get no card and no ghost, and stay as drawn" {
  drawing = ruled([
    dash((600.0, 280.0), (630.0, 270.0)),
    dash((620.0, 540.0), (650.0, 540.0)),
    dash((510.0, 330.0), (530.0, 310.0)),
    dash((670.0, 510.0), (690.0, 530.0)),
  ])

  reading = interpret(drawing)
  expect reading.grouping.groups.map(group => group.symmetry.kind.label()) == []
  expect reading.ghosts.is_empty()
    and reading.grouping.picture(drawing.strokes, 100) == drawing.strokes
}

test "six bare rays fill most of a ring, and a fir's lines hang together" {
  expect cards_and_ghosts(six_rays()) == [("8-fold kaleidoscope", 6, 2)]
  expect cards_and_ghosts(fir()) == [("Mirror", 9, 0)]
}

// The rule for lines, worked out slowly, by walking along each. A step is under a unit long.
fn lines_hang_together(lines: [Points]) -> Bool {
  var reached: List<Points> = [copy lines[0]]
  for _ in lines {
    reached = lines.filter(line => reached.any(other => {
      widest = max(length(line), length(other)) / 4.0
      resample(line, 200).any(p => distance_to(other, p) <= widest + 0.5)
    }))
  }

  reached.size == lines.size
}

fn fills_most_of_a_ring(group: Group) -> Bool {
  group.moves.any(move => {
    copies = group.moves.count(other => other.family == move.family)
    copies >= 5 and 2 * copies > group.symmetry.kind.order
  })
}

type DashCount = Int where 3 <= it <= 24
type PatchSide = Int where 60 <= it <= 700
type LongestDash = Int where 20 <= it <= 150

test "however dashes are strewn, those in a group hang together or fill most of a ring" (
  seed: u16,
  count: DashCount,
  side: PatchSide,
  longest: LongestDash,
) {
  set_time_limit(120s)
  for group in interpret(ruled(sprinkles(seed, count, F64(side), F64(longest)))).grouping.groups {
    expect fills_most_of_a_ring(group)
      or lines_hang_together(group.moves.map(move => move.stroke.points))
  }
}

test "of forty sheets of twelve dashes, hardly any has a card" {
  set_time_limit(120s)
  sheets = List.filled_by(40, seed => sprinkles(seed, 12, 400.0, 60.0))
  expect sheets.count(lines => not cards_and_ghosts(lines).is_empty()) <= 2
}

test "on nine sheets in ten, the grass under a butterfly has no card and stays as drawn" {
  set_time_limit(120s)
  left_alone = List.filled_by(40, seed => seed).count(seed => {
    butterfly = sketch(seed, 1.0, hand => doodles.butterfly(edit hand, Pose { x: 600.0, y: 230.0 }))
    drawing = ruled(grass(seed) + butterfly.map(stroke => stroke.points))
    grouping = interpret(drawing).grouping
    grouping.groups.map(group => group.symmetry.kind.label()) == ["Mirror"]
      and grouping.picture(drawing.strokes, 100)[..40] == drawing.strokes[..40]
  })

  expect left_alone >= 36
}

// A mouse that moves slowly goes from one screen pixel to the next, so its lines are little stairs.
fn by_slow_mouse(line: Points, pixel: F64) -> Points {
  resample(line, (length(line) / pixel).to_int_clamped(2, 999))
    .map(p => point((p.x / pixel).round(), (p.y / pixel).round()) * pixel)
}

test "grass that's drawn slowly with a mouse is left alone too, at any size of screen" {
  set_time_limit(120s)
  pixel = each(1.0, 1.4, 2.0)
  sheets = List.filled_by(20, seed => grass(seed).map(blade => by_slow_mouse(blade, pixel)))
  expect sheets.count(blades => cards_and_ghosts(blades).is_empty()) >= 18
}

test "a fir keeps its mirror, and doesn't take in two dashes that stand apart from it" {
  dashes =
    [-1.0, 1.0].map(side => dash((600.0 + side * 90.0, 600.0), (600.0 + side * 110.0, 570.0)))
  expect interpret(ruled(fir() + dashes)).grouping.groups.map(group => group.ids().sorted())
    == [[0, 1, 2, 3, 4, 5, 6, 7, 8]]
}
