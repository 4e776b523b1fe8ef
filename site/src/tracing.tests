import math { tau }
import ./curve { direction, middle, point }
import ./doodles
import ./drawing { Points, Style }
import ./figures {
  dash, hook, lines_of, middle_pose, sketch, through, turned, two_figures, upright_at_middle,
}
import ./placing { first_symmetry }
import ./steps { object_of, work_of }
import ./symmetry { Kind, kaleidoscope, mirror, turn }
import ./work { Work }

fn shifted(line: Points, x: F64, y: F64) -> Points { line.map(p => p + point(x, y)) }

// Returns the id of the model whose ghost the line traces.
fn model_traced(work: Work, line: Points, shown: Reading) -> Int? {
  stroke = Stroke { id: work.drawing.next_id, style: Style {}, points: line }
  traced_ghost(stroke, work.drawing.strokes, work.objects, shown)?.source.id
}

fn traces(work: Work, line: Points) -> Bool {
  model_traced(work, line, work.interpret()) is not none
}

test "each ghost of a hook can be traced in either direction, whatever the kind" (kind: Kind) {
  work = object_of([hook], upright_at_middle(kind))
  shown = work.interpret()
  for ghost in shown.ghosts {
    line = shifted(ghost.points, 3.0, -2.0)
    expect model_traced(work, line, shown) == 0 and model_traced(work, line.reversed(), shown) == 0
  }
}

test "a petal can be traced from any point of its outline" {
  flower = sketch(each(1, 2), 1.0, hand => doodles.flower(edit hand, middle_pose, 6, 4))
  work = object_of(lines_of(flower), upright_at_middle(each(turn(6), kaleidoscope(6))))
  shown = work.interpret()
  expect shown.ghosts.size == 2
  for ghost in shown.ghosts {
    for start in 0..ghost.points.size by 9 {
      line: Points = ghost.points[start..] + ghost.points[..start + 1]
      expect model_traced(work, line, shown) == 1
      expect model_traced(work, line.reversed(), shown) == 1
    }
  }
}

test "bare lines, circles and dots can be traced too" {
  circle: Points =
    List.filled_by(25, i => point(800.0, 300.0) + direction(tau * F64(i) / 24.0) * 30.0)
  line = each(dash((700.0, 300.0), (780.0, 260.0)), circle, through([(800, 300)]))
  expect traces(
    object_of([line], upright_at_middle(turn(2))),
    shifted(turned(line, 180.0), 4.0, 3.0),
  )
}

test "a line across a ghost, a stub along it, a dot on it and a line over the model trace nothing" {
  line = each(
    through([(720, 330), (720, 480)]),
    through([(600, 460), (600, 500)]),
    through([(720, 400)]),
    through([(603, 342), (603, 222), (662, 253)]),
  )
  expect not traces(object_of([hook], upright_at_middle(turn(4))), line)
}

const poor_try = through([(660, 440), (770, 380), (790, 440)])

test "a poor try traces nothing, though it fills the place" {
  var work = object_of([hook], upright_at_middle(turn(4)))
  expect not traces(work, poor_try)
  work.draw(Style {}, poor_try)
  expect work.interpret().ghosts.size == 2
  expect not traces(work, turned(hook, 90.0))
}

test "a partner that's too far from the ghost to fill its place doesn't trace it" {
  (line, far) = (dash((900.0, 300.0), (930.0, 300.0)), dash((300.0, 334.0), (270.0, 334.0)))
  expect object_of([line, far], upright_at_middle(mirror))
      .interpret().grouping.groups[0]
      .partnered()
    == [0, 1]
  expect not traces(object_of([line], upright_at_middle(mirror)), far)
}

const ray = dash((600.0, 370.0), (600.0, 220.0))

test "a second line along a stroke stays out, however close the next ghost is" {
  work = object_of([ray, turned(ray, 30.0)], upright_at_middle(each(turn(12), kaleidoscope(12))))
  expect not traces(work, turned(ray, each(-6.0, 0.0, 6.0, 24.0, 30.0, 36.0)))
  expect traces(work, turned(ray, 56.0))
}

test "of two close whiskers, the second's ghost can be traced but the first's partner can't" {
  whiskers = [dash((700.0, 400.0), (900.0, 400.0)), dash((700.0, 412.0), (900.0, 420.0))]
  work = object_of(whiskers + [dash((500.0, 398.0), (300.0, 397.0))], upright_at_middle(mirror))
  expect model_traced(work, dash((498.0, 413.0), (302.0, 418.0)), work.interpret()) == 1
  expect not traces(work, dash((500.0, 401.0), (300.0, 402.0)))
}

test "a stroke in a place that has no ghost doesn't trace the ghost next to it" {
  work = object_of([ray], upright_at_middle(turn(12)))
  all = work.interpret()
  expect model_traced(work, turned(ray, 96.0), all) == 0
  shown = Reading { ..all, ghosts: all.ghosts[..2] + all.ghosts[3..] }
  expect model_traced(work, turned(ray, 96.0), shown) is none
}

test "a ghost that's left over from before a stroke filled it, or a guide moved, can't be traced" {
  var work = object_of([hook], upright_at_middle(turn(4)))
  (earlier, object) = (work.interpret(), copy work.objects[0])
  match each("filled", "moved", "left as drawn") {
    "filled" => work.draw(Style {}, shifted(turned(hook, 90.0), 4.0, 4.0))
    "moved" => work.move_guide(object, point(300.0, 400.0), 0.0)
    else => work.set_left_as_drawn(object, true)
  }

  expect model_traced(work, turned(hook, 90.0), earlier) is none
}

test "where two objects have a ghost, the one that's followed more closely is traced" {
  var work = work_of([hook, shifted(turned(hook, 180.0), 0.0, 12.0)])
  strokes = copy work.drawing.strokes
  work.make_object(strokes[..1], upright_at_middle(turn(4)))
  work.make_object(strokes[1..], Symmetry { kind: turn(4), center: point(600.0, 412.0) })
  expect model_traced(work, shifted(turned(hook, 90.0), 0.0, 3.0), work.interpret()) == 0
  expect model_traced(work, shifted(turned(hook, 90.0), 0.0, 9.0), work.interpret()) == 1
}

test "the search's ghosts aren't any object's" {
  flower = sketch(1, 0.5, hand => doodles.flower(edit hand, middle_pose, 6, 5))
  var work = work_of(lines_of(flower) + [through([(50, 50)])])
  work.make_object(work.drawing.strokes[6..].list(), upright_at_middle(mirror))
  ghost = copy work.interpret().ghosts[0]
  expect ghost.source.id == 1 and not traces(work, ghost.points)
}

test "on a hand-drawn figure, a trace is as if given by hand, and a second line stays out" (
  seed: u16,
  mask: u32,
  slip: (i8, i8),
) {
  set_time_limit(120s)
  figure = two_figures(seed)
    .filter(stroke => middle(stroke.points).x < 500.0 and (mask >> (stroke.id % 32)) & 1 == 0)
  if figure.is_empty() { return }
  var work = work_of(lines_of(figure))
  strokes = copy work.drawing.strokes
  work.make_object(strokes, first_symmetry(strokes))
  (shown, x, y) = (work.interpret(), F64(slip.0) / 64.0, F64(slip.1) / 64.0)
  for stroke in strokes + shown.grouping.picture(strokes, 100) {
    expect model_traced(work, shifted(stroke.points, x, y), shown) is none
  }

  ghost = shown.ghosts.get(seed % max(shown.ghosts.size, 1)) else return
  var traced = copy work, left_out = copy work
  traced.draw(Style {}, shifted(ghost.points, x, y), shown: shown)
  left_out.draw(Style {}, shifted(ghost.points, x, y))
  var given = copy left_out
  given.change_strokes(work.objects[0], left_out.drawing.strokes)

  // In a very loose family, even the shared shape may be no partner of the first stroke.
  has_partner = given.interpret().grouping.groups[0].partnered().has(strokes.size)
  expect traced == (if has_partner { given } else { left_out })
}

test "a close trace counts, even if it pairs with a lookalike that was drawn before its model" {
  first = dash((680.0, 400.0), (720.0, 400.0))
  (model, line) =
    (turned(shifted(first, 0.0, 44.0), 90.0), turned(shifted(first, 0.0, 44.0), 180.0))
  expect object_of([first, model, line], upright_at_middle(turn(4)))
      .interpret().grouping.groups[0]
      .partnered()
    == [0, 2]
  work = object_of([first, model], upright_at_middle(turn(4)))
  expect work.interpret().grouping.groups[0].partnered().is_empty()
  expect model_traced(work, line, work.interpret()) == 1
}

test "a leaf on a stalk can be traced either way round its blade" {
  leaf = through([(600, 370), (600, 300), (640, 215), (600, 130), (560, 215), (600, 300)])
  line = each(leaf, leaf[..1] + leaf[1..].reversed())
  expect traces(object_of([leaf], upright_at_middle(turn(4))), turned(line, 90.0))
}
