import math
import ./curve { encloses, point, resample }
import ./figures { dash, ruled, through }

const square = through([(0, 0), (100, 0), (100, 100), (0, 100)])

test "a loop takes a line or a dot that's inside it, whichever way and however often it goes round" {
  strokes = ruled([
    dash((10.0, 10.0), (90.0, 90.0)),
    dash((10.0, 10.0), (101.0, 90.0)),
    [point(50.0, 50.0)],
    [point(150.0, 50.0)],
  ]).strokes
  expect looped(strokes, each<List<Point>>(square, square.reversed(), square + square)) == [0, 2]
  expect looped(strokes, square[..2]).is_empty()
}

test "a line that crosses a loop's dent isn't inside it, though both its ends are" {
  dented = through([(0, 0), (49, 0), (50, 60), (51, 0), (100, 0), (100, 100), (0, 100)])
  strokes = ruled([dash((10.0, 30.0), (80.0, 30.0)), dash((10.0, 70.0), (80.0, 70.0))]).strokes
  expect looped(strokes, dented) == [1]
}

test "a stroke that's only crossed by a loop's own tail is still inside it" {
  overshot = square + through([(0, 0), (60, 20), (60, 80), (5, 5)])
  expect looped(ruled([dash((20.0, 50.0), (90.0, 50.0))]).strokes, overshot) == [0]
}

test "a loop around a middle takes a line only if it has every part of it" (
  radii: List<u8>,
  from: (u8, u8),
  to: (u8, u8),
) {
  trail = List.filled_by(radii.size, i => {
    point(128.3, 128.3)
      + curve.direction(math.tau * F64(i) / F64(radii.size)) * (20.0 + F64(radii[i]))
  })

  line = dash((F64(from.0), F64(from.1)), (F64(to.0), F64(to.1)))
  samples = resample(line, 2000)
  if looped(ruled([line]).strokes, trail) == [0] {
    expect samples.all(p => encloses(trail, p))
  } else {
    // The part that's outside may be shorter than the step between two samples.
    expect samples.any(p => not encloses(trail, p) or distance_to(trail + [trail[0]], p) < 0.2)
  }
}

test "a tap takes the nearest stroke, if that's in reach" {
  strokes = ruled([dash((0.0, 0.0), (100.0, 0.0)), dash((0.0, 10.0), (100.0, 10.0))]).strokes
  expect [4.0, 6.0, 24.0, 25.0].map(y => tapped(strokes, point(50.0, y), 14.0))
    == [some(0), some(1), some(1), none]
  expect tapped([], point(0.0, 0.0), 14.0) is none
}
