import ./curve { point }

test "an erased stroke's id isn't used again" {
  var drawing = Drawing(:wide)
  for x in 0..3 { drawing.add(Style {}, [point(F64(x), 0.0)]) }
  drawing.erase([0, 2])
  drawing.add(Style {}, [point(9.0, 0.0)])
  expect drawing.strokes.map(stroke => (stroke.id, stroke.points[0].x)) == [(1, 1.0), (3, 9.0)]
}

test "a drawing comes back from JSON exactly" {
  var drawing = Drawing(:tall)
  drawing.add(Style { ink: :fern, is_filled: true }, [point(0.1, 700.3), point(-4.7, 1.0 / 3.0)])
  expect json.try_decode<Drawing>(json.encode(drawing)) == drawing
}
