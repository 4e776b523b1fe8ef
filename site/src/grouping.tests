import ./curve { path_data, point }
import ./drawing { Style }

fn line(id: StrokeId) -> Stroke {
  Stroke { id, style: Style {}, points: [point(0.0, 0.0), point(4.0, 0.0), point(100.0, 0.0)] }
}

// Every stroke in this group tips from level to a slope.
fn tipping(ids: [StrokeId]) -> Group {
  moves = ids.map(id => Move {
    stroke: line(id),
    family: 0,
    from: [point(0.0, 0.0), point(100.0, 0.0)],
    to: [point(0.0, 0.0), point(60.0, 80.0)],
  })

  Group { symmetry: Symmetry { kind: symmetry.mirror, center: point(0.0, 0.0) }, moves }
}

test "a group that wants a stroke that's taken is refused whole" {
  var grouping = Grouping()
  expect grouping.add(tipping([1, 2]))
  expect not grouping.add(tipping([3, 2]))
  expect grouping.add(tipping([3, 4]))
  expect grouping.groups.map(group => group.ids()) == [[1, 2], [3, 4]]
}

test "so is a group that has the same stroke twice" {
  var grouping = Grouping()
  expect not grouping.add(tipping([1, 2, 1]))
  expect grouping.groups.is_empty()
}

test "the slider moves a grouped stroke in proportion, and no other stroke" {
  var grouping = Grouping()
  expect grouping.add(tipping([1, 2]))
  expect grouping.add(Group { ..tipping([3, 4]), is_left_as_drawn: true })
  as_drawn = "M0 0L4 0L100 0"
  for (ease, moved) in [(0, as_drawn), (25, "M0 0L90 20"), (100, "M0 0L60 80")] {
    picture = grouping.picture([line(1), line(3), line(5)], ease)
    expect picture.map(stroke => path_data(stroke.points)) == [moved, as_drawn, as_drawn]
  }
}

test "a newcomer lags behind the slider, while its partner keeps up" {
  var grouping = Grouping()
  expect grouping.add(tipping([1, 2]))
  picture =
    grouping.picture([line(1), line(2)], 50, arrival: Arrival { newcomers: [2], share: 0.5 })
  expect picture.map(stroke => path_data(stroke.points)) == ["M0 0L80 40", "M0 0L90 20"]
}

test "a new stroke that has an undone one's id doesn't take its move" {
  var grouping = Grouping()
  expect grouping.add(tipping([1, 2]))
  newer = Stroke { ..line(1), points: [point(5.0, 5.0)] }
  expect grouping.show(newer, 100) == newer
}
