import ./drawing { Points }
import ./figures { dash, fir, ruled, six_rays }
import ./reading { interpret }

// Returns each card's symmetry, with its numbers of strokes and of ghosts.
fn cards(lines: [Points]) -> List<(Text, Int, Int)> {
  reading = interpret(ruled(lines))
  List.filled_by(reading.grouping.groups.size, i => {
    group = reading.grouping.groups[i]
    (group.symmetry.kind.label(), group.moves.size, reading.ghosts.count(ghost => ghost.group == i))
  })
}

test "four stray dashes get no card and no ghost, and stay as drawn" {
  drawing = ruled([
    dash((600.0, 280.0), (630.0, 270.0)),
    dash((620.0, 540.0), (650.0, 540.0)),
    dash((510.0, 330.0), (530.0, 310.0)),
    dash((670.0, 510.0), (690.0, 530.0)),
  ])

  reading = interpret(drawing)
  expect reading.grouping.groups.map(group => group.symmetry.kind.label()) == []
  expect reading.ghosts.is_empty()
    and reading.grouping.picture(drawing.strokes, 100) == drawing.strokes
}

test "six bare rays fill most of a ring, and a fir's lines hang together" {
  expect cards(six_rays()) == [("8-fold kaleidoscope", 6, 2)]
  expect cards(fir()) == [("Mirror", 9, 0)]
}
