import random
import sim
import ./curve { direction, point }
import ./doodles
import ./drawing { Paper, Points, Style }
import ./examples { Example }
import ./figures { middle_pose, ruled, sketch, sprinkles, unshaken }
import ./hand { Hand, Pose, Route }
import ./symmetry { turn }

fn summary(strokes: [Stroke]) -> List<Text> {
  search(strokes).map(it => "{it.guess.symmetry.kind.label()} of {it.guess.strokes.size}").sorted()
}

// Has ten different hands draw a figure, each at its own angle, and counts the right readings.
fn times_read_as(expected: List<Text>, steps: fn(edit Hand, Pose)) -> Int {
  List.filled_by(10, seed => seed).count(seed => {
    pose = Pose { ..middle_pose, degrees: F64(seed * 37) }
    search(sketch(seed, 1.0, hand => steps(edit hand, pose)))
        .map(it => it.guess.symmetry.kind.label())
      == expected
  })
}

expect times_read_as(["Mirror"], (edit hand, pose) => doodles.butterfly(edit hand, pose)) == 10
expect times_read_as(["Mirror"], (edit hand, pose) => doodles.cat(edit hand, pose)) == 10

expect times_read_as(["5-fold turn"], (edit hand, pose) => doodles.pinwheel(edit hand, pose, 5, 3))
  == 10

test "a flower's order is found from some of its petals" {
  (order, petals) = each((4, 3), (5, 4), (6, 4), (6, 6), (7, 7), (8, 6))
  expect times_read_as(
    ["{order}-fold kaleidoscope"],
    (edit hand, pose) => doodles.flower(edit hand, pose, order, petals),
  ) == 10
}

test "a turn of every order from 2 to 12 is found" {
  order = each(2..=12)
  hooks = sketch(
    0,
    0.0,
    hand => for i in 0..order {
      pose = Pose { ..middle_pose, degrees: 360.0 * F64(i) / F64(order) }
      hand.draw(pose, Style {}, [(0, -60), (0, -280), (0, -280), (60, -230)])
    },
  )

  expect search(hooks).map(it => (it.guess.symmetry.kind, it.guess.strokes.size))
    == [(turn(order), order)]
}

test "each figure in an example gets its own symmetry" (paper: Paper) {
  expect summary(Example.garden.draw(paper).strokes) == ["6-fold kaleidoscope of 5", "Mirror of 9"]
  expect summary(Example.weather.draw(paper).strokes)
    == ["5-fold turn of 3", "6-fold kaleidoscope of 12"]
  expect summary(Example.cat.draw(paper).strokes) == ["Mirror of 1", "Mirror of 10"]
}

test "two butterflies side by side aren't one figure" {
  twins = sketch(1, 1.0, hand => {
    doodles.butterfly(edit hand, Pose { x: 300.0, y: 400.0 })
    doodles.butterfly(edit hand, Pose { x: 820.0, y: 400.0 })
  })

  expect summary(twins) == ["Mirror of 9", "Mirror of 9"]
}

test "a whole snowflake doesn't take blades from the pinwheel beside it" {
  seed = each(0..6)
  neighbors = sketch(seed, 1.0, hand => {
    doodles.snowflake(edit hand, Pose { x: 390.0, y: 400.0, scale: 1.1 }, 6)
    doodles.pinwheel(edit hand, Pose { x: 900.0, y: 400.0 }, 5, 5)
  })

  expect summary(neighbors) == ["5-fold turn of 5", "6-fold kaleidoscope of 18"]
}

test "a face of two dots and a smile has a mirror" {
  expect summary(unshaken([[(-50, -40)], [(46, -43)], [(-80, 30), (-30, 70), (35, 66), (75, 25)]]))
    == ["Mirror of 3"]
}

test "of 300 random scribbles, only a few pair up by chance" {
  var paired = 0
  for seed in 0..20 {
    var dice = random.new(seed)
    scribbles = sketch(
      seed,
      1.0,
      hand => for _ in 0..15 {
        route = List.filled_by(3 + dice.below(4), _ => (dice.float() * 200.0, dice.float() * 200.0))
        hand.draw(Pose { x: dice.float() * 1000.0, y: dice.float() * 600.0 }, Style {}, route)
      },
    )
    paired += search(scribbles)
      .filter(finding => not finding.is_only_offered)
      .sum(finding => finding.guess.strokes.size)
  }

  expect paired <= 9
}

expect search([]).is_empty()

fn stick_figure(edit hand: Hand, pose: Pose) {
  hand.draw(pose, Style {}, doodles.oval(0.0, -130.0, 40.0, 40.0))
  hand.draw(pose, Style {}, [(0, -90), (0, -20), (0, 60)])
  hand.draw_both(pose, Style {}, [(0, -55), (45, -35), (90, -15)])
  hand.draw_both(pose, Style {}, [(0, 60), (30, 120), (60, 180)])
}

fn sun(edit hand: Hand, pose: Pose) {
  hand.draw(pose, Style {}, doodles.oval(0.0, 0.0, 70.0, 70.0))
  for ray in 0..6 {
    hand.draw(Pose { ..pose, degrees: F64(ray) * 45.0 }, Style {}, [(0, -90), (0, -130), (0, -170)])
  }
}

test "a figure can be made of nothing but plain lines and circles" {
  expect times_read_as(["Mirror"], (edit hand, pose) => stick_figure(edit hand, pose)) == 10
  expect times_read_as(["8-fold kaleidoscope"], (edit hand, pose) => sun(edit hand, pose)) == 10
}

test "hatching is left alone" {
  hatching = sketch(
    1,
    1.0,
    hand => for i in 0..60 {
      pose = Pose { x: 100.0 + F64(i % 20) * 22.0, y: 200.0 + F64(i / 20) * 90.0 }
      hand.draw(pose, Style {}, [(0, 0), (10, 40), (20, 80)])
    },
  )
  expect summary(hatching).is_empty()
}

test "nine in ten of a spray of bubbles are left alone" {
  var dice = random.new(1)
  bubbles = sketch(
    1,
    1.0,
    hand => for _ in 0..120 {
      pose = Pose { x: dice.float() * 1200.0, y: dice.float() * 800.0 }
      hand.draw(pose, Style {}, doodles.oval(0.0, 0.0, 30.0, 30.0))
    },
  )
  expect search(bubbles).sum(finding => finding.guess.strokes.size) <= 12
}

// Returns marks that are strewn over the paper at random. With a radius of 0, they're dots.
fn sky(
  seed: Int,
  count: Int,
  radius: F64,
  width: F64 = 1200.0,
  height: F64 = 800.0,
) -> List<Stroke> {
  var dice = random.new(seed)
  route: Route = if radius == 0.0 { [(0, 0)] } else { doodles.oval(0.0, 0.0, radius, radius) }
  sketch(
    seed,
    1.0,
    hand => for _ in 0..count {
      hand.draw(Pose { x: dice.float() * width, y: dice.float() * height }, Style {}, route)
    },
  )
}

test "a night sky of twenty dots is left alone" { expect summary(sky(1, 20, 0.0)).is_empty() }

test "however many dots or bubbles are strewn about, five in six are left alone" {
  set_time_limit(120s)
  (count, radius) = (each(5, 10, 20, 40), each(0.0, 6.0, 15.0))
  grouped = List
    .filled_by(10, seed => search(sky(seed, count, radius)))
    .sum(findings => findings.sum(finding => finding.guess.strokes.size))
  expect 6 * grouped <= 10 * count
}

// Measures the search's work on a patch of stippling by what it allocates, which unlike its time is
// the same on every machine.
fn work_on_stipple(count: Int, radius: F64) -> Int {
  patch = sky(1, count, radius, width: 300.0, height: 300.0)
  sim.bytes_allocated(() => _ = search(patch))
}

test "twice as many dots or bubbles in a patch take at most five times the work" {
  set_time_limit(240s)
  (count, radius) = (each(60, 100), each(0.0, 10.0))
  expect work_on_stipple(2 * count, radius) <= 5 * work_on_stipple(count, radius)
}

fn work_on_lines(lines: [Points]) -> Int {
  patch = ruled(lines).strokes
  sim.bytes_allocated(() => _ = search(patch))
}

test "400 crisscrossing dashes in a patch take no more work than 400 dots" {
  set_time_limit(240s)
  expect work_on_lines(sprinkles(1, 400, 300.0, 60.0)) <= work_on_stipple(400, 0.0)
}

type SmallPatchSide = Int where 100 <= it <= 300
type DashLength = Int where 20 <= it <= 120
type Texture = any_angle | crosshatch | lawn

test "a patch of dashes of any texture, length and density takes about the work of dots" (
  seed: u16,
  texture: Texture,
  side: SmallPatchSide,
  size: DashLength,
) {
  set_time_limit(240s)
  var dice = random.new(seed)
  roots = List.filled_by(80, _ => point(dice.float(), dice.float()) * F64(side))
  dashes: List<Points> = roots.map(root => {
    degrees = match texture {
      :any_angle => 360.0 * dice.float()
      :crosshatch => 45.0 + 90.0 * F64(dice.below(2))
      :lawn => 60.0 + 60.0 * dice.float()
    }

    [root, root + direction(degrees.to_radians()) * F64(size)]
  })

  expect work_on_lines(dashes) <= 2 * work_on_lines(roots.map(root => [root]))
}

fn feather(edit hand: Hand, pose: Pose) {
  hand.draw(pose, Style {}, [(0, -220), (0, 0), (0, 220)])
  for barb in 0..20 {
    y = F64(barb) * 20.0 - 180.0
    hand.draw_both(pose, Style {}, [(0, y), (40, y - 25.0), (80, y - 50.0)])
  }
}

test "a feather's forty barbs are close together, but they're no patch of dashes" {
  set_time_limit(120s)
  expect times_read_as(["Mirror"], (edit hand, pose) => feather(edit hand, pose)) == 10
}

fn daisy(edit hand: Hand, pose: Pose) {
  hand.draw(pose, Style {}, doodles.oval(0.0, 0.0, 30.0, 30.0))
  for petal in 0..4 {
    turned = Pose { ..pose, degrees: pose.degrees + F64(petal) * 60.0 }
    hand.draw(turned, Style {}, doodles.oval(0.0, -72.0, 36.0, 36.0))
  }
}

fn ring_of_dots(edit hand: Hand, pose: Pose) {
  for dot in 0..6 {
    hand.draw(Pose { ..pose, degrees: pose.degrees + F64(dot) * 45.0 }, Style {}, [(0, -150)])
  }
}

test "a figure can be made of nothing but circles, or nothing but dots" {
  expect times_read_as(["6-fold kaleidoscope"], (edit hand, pose) => daisy(edit hand, pose)) == 10
  expect times_read_as(["8-fold kaleidoscope"], (edit hand, pose) => ring_of_dots(edit hand, pose))
    == 10
}

test "in a meadow of twelve flowers and butterflies, each is a group of its own" {
  meadow = sketch(
    1,
    1.0,
    hand => for i in 0..12 {
      (x, y) = (150.0 + F64(i % 4) * 270.0, 140.0 + F64(i / 4) * 260.0)
      pose = Pose { x, y, scale: 0.55, degrees: F64(i * 37) }
      if i % 2 == 0 {
        doodles.flower(edit hand, pose, 6, 5)
      } else {
        doodles.butterfly(edit hand, pose)
      }
    },
  )

  // Each flower and the butterfly after it take 6 and 10 strokes.
  found = search(meadow).map(it => Set.of(it.guess.strokes.map(i => (i / 16, i % 16 < 6))))
  expect found.size == 12 and found.all(owners => owners.size == 1)
}
