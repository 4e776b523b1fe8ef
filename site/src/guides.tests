import ./curve { path_data }
import ./drawing { Stroke, Style }
import ./grouping { Move }
import ./symmetry { Symmetry, turn }

const slope: List<Point> = [point(100.0, 100.0), point(180.0, 160.0)]

fn group_with(symmetry: Symmetry) -> Group {
  stroke = Stroke { id: 0, style: Style {}, points: slope }
  Group { symmetry, moves: [Move { stroke, family: 0, from: slope, to: slope }] }
}

test "a mirror line has the mirror's tilt, and runs a little past the strokes" {
  guide = guide_for(group_with(Symmetry { kind: mirror, center: slope[0], tilt: 0.75.atan() }))
  expect guide.lines.map(((a, b)) => path_data([a, b])) == ["M79.2 84.4L200.8 175.6"]
  expect guide.circle is none
}

test "a turn has a circle around its strokes, and no lines" {
  guide = guide_for(group_with(Symmetry { kind: turn(5), center: slope[0] }))
  expect guide.lines.is_empty() and guide.circle == 126.0 and guide.tag == point(100.0, -26.0)
}
