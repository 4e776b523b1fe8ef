// How a person's own objects are paired up, evened and completed, once their guides are in place.
import ./curve { distance, length, point }
import ./doodles
import ./drawing { Points }
import ./figures {
  dash, four_rays, half_butterfly, hook, is_about, lines_of, middle_pose, mirrored, sketch, star,
  through, two_figures, unshaken, upright_at_middle,
}
import ./steps { evened, object_of, press, work_of }
import ./symmetry { Kind, Symmetry, kaleidoscope, mirror, turn }
import ./visitor { large_wing, small_wing }

test "half a butterfly stays as drawn, and its ghosts are its mirror image and join it" {
  var work = object_of(half_butterfly, upright_at_middle(mirror))
  ghosts = work.interpret().ghosts
  expect ghosts.map(ghost => ghost.points) == half_butterfly.map(mirrored)
  expect evened(work) == work.drawing.strokes
  work.accept_all(ghosts)
  reading = work.interpret()
  expect reading.grouping.groups.map(group => group.partnered()) == [[0, 2, 1, 3]]
  expect reading.ghosts.is_empty() and work.objects[0].symmetry == upright_at_middle(mirror)
}

test "a hook gets a ghost for every motion of any kind, and all of them become its partners" (
  kind: Kind,
) {
  var work = object_of([hook], upright_at_middle(kind))
  ghosts = work.interpret().ghosts
  expect ghosts.size == kind.order * (if kind.has_mirrors { 2 } else { 1 }) - 1
  work.accept_all(ghosts)
  reading = work.interpret()
  expect reading.ghosts.is_empty() and work.objects[0].strokes.size == ghosts.size + 1
  expect ghosts.is_empty() or reading.grouping.groups[0].moves.all(move => move.has_partner)
}

test "a petal that lies on a mirror line gets just one ghost at each place" {
  petal = sketch(1, 0.5, hand => doodles.flower(edit hand, middle_pose, 6, 1))[1].points
  expect object_of([petal], upright_at_middle(kaleidoscope(6))).interpret().ghosts.size == 5
}

test "bare rays are evened, and so are two dots or two circles" {
  rays =
    evened(object_of(four_rays, upright_at_middle(kaleidoscope(4)))).map(ray => length(ray.points))
  expect rays.all(it => it.is_near(75.0, 0.5))

  dots =
    evened(object_of([[point(400.0, 300.0)], [point(806.0, 300.0)]], upright_at_middle(mirror)))
  expect distance(dots[0].points[0], point(397.0, 300.0)) < 0.1

  circles = unshaken([doodles.oval(-200.0, 0.0, 30.0, 30.0), doodles.oval(200.0, 0.0, 36.0, 36.0)])
  [left, right] =
    evened(object_of(lines_of(circles), upright_at_middle(turn(2)))) else panic("not two")
  expect length(left.points).is_near(length(right.points), 0.1)
}

test "unlike strokes in each other's places stay as drawn, and so does a far one, which has a ghost" {
  far = through([(1100, 700), (1150, 720), (1110, 760)])
  work = object_of(
    [copy small_wing, dash((500.0, 400.0), (520.0, 400.0)), far],
    upright_at_middle(mirror),
  )
  expect evened(work) == work.drawing.strokes
  expect work.interpret().ghosts.map(ghost => ghost.points)
    == lines_of(work.drawing.strokes).map(mirrored)
}

test "each of two close whiskers gets a ghost, even once the other's has been added" {
  whiskers: List<Points> = [
    dash((700.0, 400.0), (900.0, 400.0)), dash((700.0, 412.0), (900.0, 420.0)),
  ]
  var work = object_of(whiskers, upright_at_middle(mirror))
  for left in [2, 1, 0] {
    ghosts = work.interpret().ghosts
    expect ghosts.size == left
    if ghosts.first() is some(ghost) { work.accept(ghost) }
  }
}

test "a poor try at a partner fills its place, though the two aren't evened" {
  work = object_of(
    [dash((690.0, 390.0), (770.0, 390.0)), dash((502.0, 414.0), (438.0, 366.0))],
    upright_at_middle(mirror),
  )
  expect evened(work) == work.drawing.strokes and work.interpret().ghosts.is_empty()
}

test "no ghost is offered off the paper, or by an object that's left as drawn" {
  var work =
    object_of([through([(1100, 380), (1150, 400), (1100, 440)])], upright_at_middle(turn(4)))
  expect work.interpret().ghosts.size == 1
  work.set_left_as_drawn(copy work.objects[0], true)
  expect work.interpret().ghosts.is_empty()
}

test "the search offers no ghost of an object's stroke, nor one on top of it" {
  var flower =
    work_of(lines_of(sketch(0, 0.0, hand => doodles.flower(edit hand, middle_pose, 6, 5))))
  far_away = Symmetry { kind: turn(2), center: point(5.0, 5.0) }
  flower.make_object([copy flower.drawing.strokes[2]], far_away)
  expect flower.interpret().ghosts.size == 1

  var wings = work_of([copy small_wing, copy large_wing, dash((680.0, 350.0), (690.0, 360.0))])
  expect wings.interpret().ghosts.size == 1
  wings.make_object([copy wings.drawing.strokes[2]], far_away)
  expect wings.interpret().ghosts.is_empty()
}

test "making an object of one star evens it, and not the one that it was paired with" {
  one = unshaken([star(5)])[0].points.map(p => point(p.x * 0.9 - 110.0, p.y))
  var work = work_of([copy one, mirrored(one)])
  press(edit work, 0, each("Mirror", "Leave as drawn"))
  work.make_object([copy work.drawing.strokes[0]], Symmetry {
    ..upright_at_middle(mirror),
    center: point(430.0, 0.0),
  })

  expect work.interpret().grouping.groups.map(group => (group.ids(), group.is_left_as_drawn))
    == [([0], false), ([1], true)]
  expect evened(work)[0] != work.drawing.strokes[0] and evened(work)[1] == work.drawing.strokes[1]
}

test "an object is evened as if it were alone, and so is the rest of the sheet" (
  seed: u16,
  mask: u32,
  kind: Kind,
) {
  set_time_limit(120s)
  var work = work_of(lines_of(two_figures(seed)))
  picked = work.drawing.strokes.filter(stroke => (mask >> (stroke.id % 32)) & 1 == 1)
  rest = work.drawing.strokes.filter(stroke => not picked.has(stroke))
  symmetry = Symmetry { ..upright_at_middle(kind), center: point(330.0, 400.0) }
  work.make_object(picked, symmetry)
  together = evened(work)

  var alone = work_of(lines_of(picked))
  alone.make_object(copy alone.drawing.strokes, symmetry)
  expect picked.map(stroke => together[stroke.id].points) == lines_of(evened(alone))
  expect rest.map(stroke => together[stroke.id].points) == lines_of(evened(work_of(lines_of(rest))))
}

test "an earlier reading is brought up to date with a moved guide, and forgets a released object" {
  var work = object_of([hook], upright_at_middle(turn(4)))
  earlier = work.interpret()
  work.move_guide(copy work.objects[0], point(620.0, 420.0), 0.0)
  expect earlier.with_objects(work.drawing, work.objects) == work.interpret()
  expect is_about(work.interpret().ghosts[1].points, through([(640, 500), (640, 620), (580, 590)]))
  work.change_strokes(copy work.objects[0], [])
  expect earlier.with_objects(work.drawing, work.objects) == work.interpret()
}
