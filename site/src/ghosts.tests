import math { tau }
import ./doodles
import ./examples { Example }
import ./figures { drawing_of, middle_pose, sketch, unshaken }
import ./hand { Pose, Route }
import ./reading { interpret }
import ./wishes { Wish }

fn ghosts_of(strokes: [Stroke]) -> List<Ghost> { interpret(drawing_of(strokes)).ghosts }

const left_wing: Route = [(-20, 0), (-150, -90), (-120, 30)]
const right_wing: Route = [(20, 0), (150, -90), (120, 30)]

test "four petals of six get the other two, just where they'd have been drawn" {
  whole = sketch(0, 0.0, hand => doodles.flower(edit hand, middle_pose, 6, 6))
  ghosts = ghosts_of(whole[..5])
  expect ghosts.size == 2 and ghosts_of(whole).is_empty()
  for petal in whole[5..] {
    expect ghosts.any(ghost => distance(ghost.plus, Outline(petal.points).middle) < 2.0)
  }
}

test "a flower that's left as drawn is offered no petals" {
  flower = drawing_of(sketch(0, 0.0, hand => doodles.flower(edit hand, middle_pose, 6, 4)))
  expect interpret(flower).ghosts.size == 2
  wish = Wish { strokes: [0, 1, 2, 3, 4], choice: :as_drawn }
  expect interpret(flower, wishes: [wish]).ghosts.is_empty()
}

test "a spot on one wing is offered on the other" {
  ghosts = ghosts_of(unshaken([left_wing, right_wing, doodles.oval(100.0, -30.0, 12.0, 12.0)]))
  expect ghosts.size == 1 and distance(ghosts[0].plus, point(500.0, 370.0)) < 1.0
}

test "so is a heart, though it has a mirror of its own" {
  heart = sketch(0, 0.0, hand => doodles.heart(edit hand, Pose { x: 720.0, y: 380.0, scale: 0.45 }))
  reading = interpret(drawing_of(unshaken([left_wing, right_wing]) + heart))
  expect reading.grouping.groups.size == 2 and reading.ghosts.map(ghost => ghost.source.id) == [2]
}

test "a stroke that's far off, or that crosses the mirror, gets no ghost" {
  other: Route =
    each([(400, 200), (450, 260), (500, 200)], [(-90, 10), (10, 90), (120, 130), (60, 20)])
  expect ghosts_of(unshaken([left_wing, right_wing, other])).is_empty()
}

test "no ghost is offered off the paper" {
  flower = sketch(0, 0.0, hand => doodles.flower(edit hand, Pose { x: 30.0, y: 400.0 }, 6, 4))
  expect ghosts_of(flower).is_empty()
}

test "accepting ghosts one at a time completes an example, and changes no guess" (
  example: Example,
  paper: Paper,
) {
  var drawing = example.draw(paper)
  kinds = interpret(drawing).grouping.groups.map(group => group.symmetry.kind)
  missing = match example {
    :garden => 3
    :weather => 8
    :cat => 1
  }

  for left in reverse 0..=missing {
    reading = interpret(drawing)
    expect reading.ghosts.size == left
    expect reading.grouping.groups.map(group => group.symmetry.kind) == kinds
    if reading.ghosts.first() is some(ghost) { ghost.accept(edit drawing) }
  }
}

test "a ghost that's accepted twice is added once, and an orphan not at all" {
  var drawing = Example.garden.draw(:wide)
  [petal, _, spot] = interpret(drawing).ghosts else panic("there aren't three")
  drawing.erase([spot.source.id])
  for ghost in [petal, petal, spot] { ghost.accept(edit drawing) }
  expect drawing.strokes.size == 18 and drawing.strokes[17].points == petal.points
}

test "where ghosts cross, each has a plus sign of its own, and a tap on it picks that ghost" {
  ghosts = interpret(Example.weather.draw(:wide)).ghosts
  for ghost in ghosts {
    expect ghosts.count(other => distance(other.plus, ghost.plus) < 24.0) == 1
    expect ghost_at(ghosts, ghost.plus + point(3.0, 3.0), 14.0) == ghost
  }

  expect ghost_at(ghosts, point(10.0, 10.0), 14.0) is none
}

type Depth = Int where 0 <= it <= 11

test "a tap anywhere on a plus sign picks its ghost, however short the tap's reach" (
  example: Example,
  bearing: u8,
  depth: Depth,
  reach: u8,
) {
  set_time_limit(120s)
  ghosts = interpret(example.draw(:wide)).ghosts
  offset = direction(tau * F64(bearing) / 256.0) * (plus_radius - 0.1 - F64(depth))
  for ghost in ghosts {
    expect ghost_at(ghosts, ghost.plus + offset, F64(reach)) == ghost
  }
}

test "no ghost is laid over a poor try at the same partner" {
  upper: Route = [(20, 0), (220, -150), (190, 90)]
  stripe: Route = [(90, -10), (170, -10)]
  crooked_stripe: Route = [(-98, 14), (-162, -34)]
  wings: List<Route> = [upper, upper.map(((x, y)) => (-x, y))]
  expect ghosts_of(unshaken(wings + [stripe])).size == 1
  reading = interpret(drawing_of(unshaken(wings + [stripe, crooked_stripe])))
  expect not reading.grouping.has(3) and reading.ghosts.is_empty()
}
