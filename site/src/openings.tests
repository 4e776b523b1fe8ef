// Which ends evening closes or trims, and which openings and tails it keeps.
import math { tau }
import random
import ./curve { Point, direction, distance, distance_to, point, resample }
import ./drawing { Drawing, Points, Style }
import ./examples { Example }
import ./figures { stray, through, turned, upright_at_middle }
import ./reading { interpret }
import ./steps { Layout, evened, kinds, laid_out, lines_at, object_of, work_of }
import ./symmetry { kaleidoscope, turn }

// Returns some petals around (600, 400). The first is a little longer than the others.
fn open_petals(count: Int, base: F64) -> List<Points> {
  List.filled_by(count, i => {
    (left, right) = (600.0 - base / 2.0, 600.0 + base / 2.0)
    tip = if i == 0 { 170.0 } else { 180.0 }
    turned(through([(left, 350), (545, 260), (600, tip), (655, 260), (right, 350)]), 90.0 * F64(i))
  })
}

fn opening_of(line: [Point]) -> F64 { distance(line[0], line[line.size - 1]) }

test "petals of a kaleidoscope keep their open bases, and so does a ghost" {
  (count, base) = (each(3, 4), each(50.0, 60.0, 70.0, 80.0))
  work = work_of(open_petals(count, base))
  expect kinds(work) == [kaleidoscope(4)]
  lines = lines_at(work, 100) + work.interpret().ghosts.map(ghost => ghost.points)
  expect lines.size == 4 and lines.all(line => opening_of(line).is_near(base, 4.0))
}

test "petals whose ends nearly meet are closed" {
  expect lines_at(work_of(open_petals(4, 8.0)), 100).all(line => opening_of(line) == 0.0)
}

test "petals keep the opening at their base, and a flower's center is closed" {
  flower = interpret(Example.garden.draw(:wide)).grouping.groups[1]
  is_closed = flower.moves.map(move => move.to[0] == move.to[move.to.size - 1])
  expect is_closed == flower.ids().map(id => id == 12)
}

// Returns an oval petal that stands on (0, 0), with a gap that's `degrees` wide at `bearing`. The
// pen goes round it either way.
fn oval_with_gap(half_width: F64, bearing: F64, degrees: F64, edit dice: random.Rng) -> Points {
  size = 0.97 + 0.06 * dice.float()
  line: Points = List.filled_by(41, i => {
    angle = (bearing + degrees / 2.0 + (360.0 - degrees) * F64(i) / 40.0).to_radians()
    point(0.0, -100.0) + direction(angle).times(point(half_width, 70.0)) * size
  })

  if dice.below(2) == 0 { line } else { line.reversed() }
}

type GapDegrees = Int where 25 <= it <= 100

test "an opening that partners share stays open, whatever its place, width and symmetry" (
  layout: Layout,
  degrees: GapDegrees,
  seed: u16,
) {
  set_time_limit(120s)
  var dice = random.new(seed)

  // A stroke that's its own only partner shares an opening that's on its mirror line.
  is_single = layout is :between_wings | :alone
  bearing = if is_single or dice.below(2) == 0 { 90.0 } else { 360.0 * dice.float() }
  half_width = 45.0 + 20.0 * dice.float()
  work = laid_out(layout, () => oval_with_gap(half_width, bearing, F64(degrees), edit dice))

  petals = work.drawing.strokes.filter(stroke => stroke.points.size == 41)
  narrowest = petals.map(petal => opening_of(petal.points)).min() else panic("there are none")
  reading = work.interpret()
  lines = reading.ghosts.map(ghost => ghost.points)
    + petals.map(petal => reading.grouping.show(petal, 50).points)
    + petals.map(petal => reading.grouping.show(petal, 100).points)

  // An opening that's a little off a mirror line slides onto it, which narrows it slightly.
  for line in lines {
    expect opening_of(line) >= 0.8 * narrowest
    expect distance_to(line, line[0].mix(line[line.size - 1], 0.5)) >= 0.3 * narrowest
  }
}

test "gaps that are in different places are closed" (seed: u16, is_kaleidoscope: Bool) {
  var dice = random.new(seed)
  (bearing, degrees) = (360.0 * dice.float(), 15.0 + 30.0 * dice.float())
  petals = List.filled_by(4, i => {
    petal = oval_with_gap(55.0, bearing + 90.0 * F64(i), degrees, edit dice)
    turned(petal.map(p => p + point(600.0, 350.0)), 90.0 * F64(i))
  })

  kind = if is_kaleidoscope { kaleidoscope(4) } else { turn(4) }
  work = object_of(petals, upright_at_middle(kind))
  expect lines_at(work, 100).all(line => opening_of(line) == 0.0)
}

// Draws a line and its exact mirror image, and returns the line before and after it's evened.
fn even_beside_image(line: Points) -> (List<Point>, List<Point>) {
  var drawing = Drawing(:wide)
  for side in [1.0, -1.0] {
    drawing.add(Style {}, line.map(p => point(600.0 + side * (130.0 + p.x), 400.0 + p.y)))
  }

  drawn = drawing.strokes[0]
  grouping = interpret(drawing).grouping
  expect grouping.has(drawn.id)
  (resample(drawn.points, 200), copy grouping.show(drawn, 100).points)
}

const leaf: List<Point> = [
  point(0.0, 70.0), point(60.0, 0.0), point(0.0, -120.0), point(-60.0, 0.0), point(0.0, 70.0),
]

fn spiral(inner: F64, outer: F64, turns: F64) -> Points {
  List.filled_by(601, i => {
    share = F64(i) / 600.0
    direction(tau * turns * share) * (inner + (outer - inner) * share)
  })
}

test "a pair of leaves keep their stalks" {
  (drawn, evened) = even_beside_image([point(0.0, 120.0)] + leaf)
  expect distance_to(evened, drawn[0]) < 10.0
}

test "a pair of spirals get no line from their middle to their end" {
  (drawn, evened) = even_beside_image(spiral(0.0, 140.0, 10.0))
  expect distance(evened[0], evened[evened.size - 1]).is_near(distance(drawn[0], drawn[199]), 10.0)
}

type TailLength = Int where 55 <= it <= 120
type InnerRadius = Int where 0 <= it <= 50
type QuarterTurns = Int where 8 <= it <= 48

test "a loop that's already even with its partner keeps a tail that leaves it in any direction" (
  size: TailLength,
  bearing: u8,
  is_tail_first: Bool,
) {
  tip = leaf[0] + direction(tau * F64(bearing) / 512.0) * F64(size)
  (drawn, evened) = even_beside_image(if is_tail_first { [tip] + leaf } else { leaf + [tip] })

  // A tail that stays near the loop may be the pen running over, and it's fair to trim that.
  if distance_to(leaf, tip) > 50.0 { expect stray(drawn, evened) < 20.0 }
}

test "a spiral that's already even with its partner keeps both of its ends" (
  inner: InnerRadius,
  quarters: QuarterTurns,
) {
  set_time_limit(120s)
  (drawn, evened) = even_beside_image(spiral(F64(inner), 140.0, F64(quarters) / 4.0))
  expect distance(evened[0], drawn[0]) < 10.0
  expect distance(evened[evened.size - 1], drawn[199]) < 10.0
}
