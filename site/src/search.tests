import random
import ./doodles
import ./drawing { Paper, Style }
import ./examples { Example }
import ./figures { middle_pose, sketch, traced }
import ./hand { Hand, Pose }

fn summary(strokes: [Stroke]) -> List<Text> {
  search(strokes).map(it => "{it.guess.symmetry.kind.label()} of {it.guess.strokes.size}").sorted()
}

// Has ten different hands draw a figure, each at its own angle, and counts the right readings.
fn times_read_as(expected: List<Text>, steps: fn(edit Hand, Pose)) -> Int {
  List.filled_by(10, seed => seed).count(seed => {
    pose = Pose { ..middle_pose, degrees: F64(seed * 37) }
    search(sketch(seed, 1.0, hand => steps(edit hand, pose)))
        .map(it => it.guess.symmetry.kind.label())
      == expected
  })
}

expect times_read_as(["Mirror"], (edit hand, pose) => doodles.butterfly(edit hand, pose)) == 10
expect times_read_as(["Mirror"], (edit hand, pose) => doodles.cat(edit hand, pose)) == 10

expect times_read_as(["5-fold turn"], (edit hand, pose) => doodles.pinwheel(edit hand, pose, 5, 3))
  == 10

test "a flower's order is found from some of its petals" {
  (order, petals) = each((4, 3), (5, 4), (6, 4), (6, 6), (7, 7), (8, 6))
  expect times_read_as(
    ["{order}-fold kaleidoscope"],
    (edit hand, pose) => doodles.flower(edit hand, pose, order, petals),
  ) == 10
}

test "each object in an example gets its own symmetry" (paper: Paper) {
  expect summary(Example.garden.draw(paper).strokes) == ["6-fold kaleidoscope of 5", "Mirror of 9"]
  expect summary(Example.weather.draw(paper).strokes)
    == ["5-fold turn of 3", "6-fold kaleidoscope of 12"]
  expect summary(Example.cat.draw(paper).strokes) == ["Mirror of 1", "Mirror of 10"]
}

test "two butterflies side by side aren't one figure" {
  twins = sketch(1, 1.0, hand => {
    doodles.butterfly(edit hand, Pose { x: 300.0, y: 400.0 })
    doodles.butterfly(edit hand, Pose { x: 820.0, y: 400.0 })
  })

  expect summary(twins) == ["Mirror of 9", "Mirror of 9"]
}

test "a whole snowflake doesn't take blades from the pinwheel beside it" {
  seed = each(0..6)
  neighbors = sketch(seed, 1.0, hand => {
    doodles.snowflake(edit hand, Pose { x: 390.0, y: 400.0, scale: 1.1 }, 6)
    doodles.pinwheel(edit hand, Pose { x: 900.0, y: 400.0 }, 5, 5)
  })

  expect summary(neighbors) == ["5-fold turn of 5", "6-fold kaleidoscope of 18"]
}

test "a face of two dots and a smile has a mirror" {
  expect summary(traced([[(-50, -40)], [(46, -43)], [(-80, 30), (-30, 70), (35, 66), (75, 25)]]))
    == ["Mirror of 3"]
}

test "of 300 random scribbles, only a few pair up by chance" {
  var paired = 0
  for seed in 0..20 {
    var dice = random.new(seed)
    scribbles = sketch(
      seed,
      1.0,
      hand => for _ in 0..15 {
        route = List.filled_by(3 + dice.below(4), _ => (dice.float() * 200.0, dice.float() * 200.0))
        hand.draw(Pose { x: dice.float() * 1000.0, y: dice.float() * 600.0 }, Style {}, route)
      },
    )
    paired += search(scribbles)
      .filter(finding => not finding.is_resting)
      .sum(finding => finding.guess.strokes.size)
  }

  expect paired <= 9
}

expect search([]).is_empty()
