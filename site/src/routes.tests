// Evening keeps the loops and branches that partners share, whatever route the pen took.
import math { tau }
import random
import ./curve { point, resample }
import ./doodles
import ./drawing { Points, Style }
import ./figures {
  area_of, large_leaf, left_leaf, lines_of, middle_pose, right_leaf, sketch, star, stray, through,
  turned, upper_wings, upright_at_middle,
}
import ./hand { Pose }
import ./steps { Layout, cards, fitted_object_of, kinds, laid_out, lines_at, object_of, work_of }
import ./symmetry { Motion, kaleidoscope, mirror }
import ./work { Work }

// Returns the farthest that any stroke is from where it was drawn, halfway or at the end.
fn worst_move(work: Work) -> F64 {
  grouping = work.interpret().grouping
  var worst = 0.0
  for stroke in work.drawing.strokes {
    for ease in [50, 100] {
      drawn = resample(stroke.points, 400) + stroke.points
      worst = max(worst, stray(drawn, grouping.show(stroke, ease).points))
    }
  }

  worst
}

const arrow = through([(600, 490), (600, 310), (570, 350), (600, 310), (630, 350)])

const upright_leaf =
  through([(600, 500), (600, 400), (625, 310), (600, 220), (575, 310), (600, 400)])

test "an arrow or a leaf that's its own mirror image stays as it is between two wings" {
  work = work_of(upper_wings + [each(arrow, upright_leaf)])
  expect kinds(work) == [mirror] and work.interpret().ghosts.is_empty()
  expect worst_move(work) <= 4.0
}

test "a leaf that's its own mirror image stays as it is when it's an object by itself" {
  work = fitted_object_of([upright_leaf], mirror)
  expect worst_move(work) <= 4.0 and work.interpret().ghosts.is_empty()
}

test "a lopsided arrow keeps both of its barbs" {
  lopsided = through([(603, 490), (600, 310), (566, 352), (600, 310), (628, 346)])
  evened = lines_at(work_of(upper_wings + [lopsided]), 100)[2]
  expect evened.any(p => p.x <= 574.0) and evened.any(p => p.x >= 626.0)
}

test "a T keeps even a short bar" {
  half = each(10.0, 15.0, 30.0)
  tee = through([(600, 490), (600, 310), (600.0 - half, 310), (600.0 + half, 310)])
  expect worst_move(work_of(upper_wings + [tee])) <= 4.0
}

fn small_headed_arrow(top: F64) -> Points {
  through([(600, 360), (600, top), (585, top + 20.0), (600, top), (615, top + 20.0)])
}

test "arrows around a center are evened against each other, and keep their heads" {
  arrows = [170.0, 180.0, 190.0].map(top => small_headed_arrow(top))
  placed = List.filled_by(3, i => turned(arrows[i], 90.0 * F64(i)))
  work = object_of(placed, upright_at_middle(kaleidoscope(4)))
  lines = lines_at(work, 100) + work.interpret().ghosts.map(ghost => ghost.points)
  expect lines.size == 4
  for i, line in lines {
    expect stray(line, resample(turned(arrows[1], 90.0 * F64(i)), 200)) <= 4.0
  }
}

test "two arrows whose barbs were drawn in different orders are left as drawn, with no ghost" {
  pair = fitted_object_of(
    [turned(small_headed_arrow(170.0), 90.0), turned(small_headed_arrow(180.0), 270.0)],
    mirror,
  )
  expect pair.interpret().grouping.groups[0].partnered() == [0, 1]
  expect lines_at(pair, 100) == lines_at(pair, 0) and pair.interpret().ghosts.is_empty()
}

type Figure = arrow | tee | fork | trident | spade | leaf | ribbed_leaf | lollipop | clover

// Each figure is its own mirror image, and stands on (0, 0). These are the ways to draw it without
// lifting the pen, apart from their own images and going backward.
fn routes_of(figure: Figure) -> List<Points> {
  match figure {
    :arrow => [
      through([(0, 0), (0, -180), (-30, -140), (0, -180), (30, -140)]),
      through([(0, 0), (0, -180), (-30, -140), (0, -180), (30, -140), (0, -180)]),
    ]
    :tee => [through([(0, 0), (0, -190), (-30, -190), (30, -190)])]
    :fork => [through([(0, 0), (0, -130), (-25, -200), (0, -130), (25, -200)])]
    :trident => [
      through([(0, 0), (0, -150), (-28, -195), (0, -150), (0, -205), (0, -150), (28, -195)]),
      through([(0, 0), (0, -150), (-28, -195), (0, -150), (28, -195), (0, -150), (0, -205)]),
    ]
    :spade => [through([(0, 0), (0, -140), (-30, -140), (0, -200), (30, -140), (0, -140)])]
    :leaf => [
      through([(0, 0), (0, -70), (25, -140), (0, -210), (-25, -140), (0, -70)]),
      through([(0, 0), (0, -70), (25, -140), (0, -210), (-25, -140), (0, -70), (0, 0)]),
    ]
    :ribbed_leaf => [
      through([(0, 0), (0, -70), (30, -140), (0, -210), (-30, -140), (0, -70), (0, -210)]),
      through([(0, 0), (0, -210), (30, -140), (0, -70), (-30, -140), (0, -210)]),
    ]
    :lollipop => [
      through([(0, 0), (0, -150), (24, -163), (24, -191), (0, -204), (-24, -191), (-24, -163)])
        + [point(0.0, -150.0)],
    ]
    :clover => [
      through([(0, 0), (0, -150), (-40, -160), (-25, -200), (0, -150), (25, -200), (40, -160)])
        + [point(0.0, -150.0)],
      through([(0, 0), (0, -150), (-40, -160), (-25, -200), (0, -150), (40, -160), (25, -200)])
        + [point(0.0, -150.0)],
    ]
  }
}

// A hand misses each corner by up to this much in x and in y.
type Shake = Int where 0 <= it <= 3

fn shaken(line: Points, shake: Shake, edit dice: random.Rng) -> Points {
  line.map(p => p + point(2.0 * dice.float() - 1.0, 2.0 * dice.float() - 1.0) * F64(shake))
}

fn by_any_route(figure: Figure, edit dice: random.Rng) -> Points {
  routes = routes_of(figure)
  side = if dice.below(2) == 0 { 1.0 } else { -1.0 }
  line: Points = routes[dice.below(routes.size)].map(p => point(side * p.x, p.y))
  if dice.below(2) == 0 { line } else { line.reversed() }
}

test "partners keep all of their loops and branches, by whatever routes the pen took" (
  shake: Shake,
  seed: u16,
) {
  set_time_limit(120s)
  var dice = random.new(seed)
  figure = Figure.all[dice.below(Figure.all.size)]
  for layout in Layout.all {
    work = laid_out(layout, () => shaken(by_any_route(figure, edit dice), shake, edit dice))

    // No stroke has farther to go than its corners are from another copy's. But a stalk or a barb
    // loses up to half of its length if only some of the partners end by going back over it.
    sizes = Set.of(work.drawing.strokes.map(stroke => stroke.points.size))
    is_partly_retraced = figure is :arrow | :leaf
      and sizes.has(routes_of(figure)[0].size)
      and sizes.has(routes_of(figure)[1].size)
    expect worst_move(work) <= (if is_partly_retraced { 35.0 } else { 4.0 + 3.0 * F64(shake) })
  }
}

test "two matching leaves stay as they are, though both blades were drawn clockwise" {
  work = work_of([right_leaf, left_leaf])
  expect cards(work) == ["Mirror of 2"] and work.interpret().ghosts.is_empty()
  expect worst_move(work) <= 4.0
}

test "a small leaf and a large one meet halfway, though both blades were drawn clockwise" {
  work = work_of([right_leaf, large_leaf])
  expect cards(work) == ["Mirror of 2"]
  [right, left] = lines_at(work, 100) else panic("there aren't two")
  flipped = work.interpret().grouping.groups[0].symmetry.carry(Motion { is_flipped: true }, right)
  expect stray(flipped, left) <= 1.0
  expect 4800.0 < area_of(right) < 5940.0 and 4800.0 < area_of(left) < 5940.0
}

// Returns a leaf on a stalk that stands on (0, 0), as its stalk and then the blade's own corners.
fn any_leaf(most_curl: F64, edit dice: random.Rng) -> Points {
  (stalk, blade) = (45.0 + 110.0 * dice.float(), 90.0 + 80.0 * dice.float())
  (width, curl) = (blade * (0.06 + 0.3 * dice.float()), most_curl * dice.float())
  sides = List.filled_by(13, i => {
    angle = tau * F64(i) / 12.0
    (width * angle.sin(), stalk + blade * (1.0 - angle.cos()) / 2.0)
  })

  ([(0.0, 0.0), (0.0, stalk / 2.0)] + sides).map(((x, y)) => point(x + curl * y * y, -y))
}

fn with_blade_reversed(leaf: Points) -> Points { leaf[..2] + leaf[2..].reversed() }

test "leaves are evened the same, whichever way the pen goes round each blade" (
  layout: Layout,
  seed: u16,
) {
  set_time_limit(120s)
  var dice = random.new(seed)

  // A ring of curled leaves can be a near tie between a turn and a kaleidoscope, which the least
  // difference would tip. So the leaves are curled only where there's no such tie.
  model = any_leaf(if layout is :pair | :named_turn { 0.002 } else { 0.0 }, edit dice)
  leaves: List<Points> = List.filled_by(4, _ => {
    stretch = point(0.92 + 0.16 * dice.float(), 0.95 + 0.1 * dice.float())
    model.map(p => p.times(stretch))
  })

  // The first leaf keeps its direction, and the second never does.
  var next = 0
  alike = laid_out(layout, () => {
    next += 1
    copy leaves[next - 1]
  })

  next = 0
  mixed = laid_out(layout, () => {
    next += 1
    is_turned = next == 2 or (next > 2 and dice.below(2) == 0)
    if is_turned { with_blade_reversed(leaves[next - 1]) } else { copy leaves[next - 1] }
  })

  expect cards(mixed) == cards(alike)
  for ease in [50, 100] {
    expected = lines_at(alike, ease)
    for i, line in lines_at(mixed, ease) { expect stray(line, expected[i]) <= 4.0 }
  }
}

test "no stroke of a hand-drawn figure is left as drawn for fear of flattening it" {
  set_time_limit(120s)
  (seed, scale) = (each(31, 66, 146, 191, 621), each(0.4, 1.0, 1.5, 2.2))
  pose = Pose { ..middle_pose, scale }
  strokes = sketch(seed, 1.15, hand => match each(0..3) {
    0 => doodles.cat(edit hand, pose)
    1 => doodles.butterfly(edit hand, pose)
    else => hand.draw(pose, Style {}, star(5))
  })

  groups = work_of(lines_of(strokes)).interpret().grouping.groups
  expect groups.all(group => group.moves.all(move => move.to != move.stroke.points))
}
