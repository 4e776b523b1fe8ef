import ./doodles
import ./drawing { Stroke, Style }
import ./figures { middle_pose, sketch, star }
import ./hand { Pose }

fn best_kind(strokes: [Stroke]) -> Text? {
  guesses_alone(Pool(strokes), 0).first().map(guess => guess.symmetry.kind.label())
}

test "a heart has a mirror, a star has one for each point, and a petal isn't asked about" {
  seed = each(0..8)
  pose = Pose { ..middle_pose, degrees: F64(seed * 37) }
  expect best_kind(sketch(seed, 1.0, hand => doodles.heart(edit hand, pose))) == "Mirror"
  expect best_kind(sketch(seed, 0.8, hand => hand.draw(pose, Style {}, star(5))))
    == "5-fold kaleidoscope"
  expect best_kind(sketch(seed, 1.0, hand => doodles.flower(edit hand, pose, 6, 1))[1..]) is none
}
