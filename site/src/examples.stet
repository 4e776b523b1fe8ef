// Drawings to start from, each laid out for wide paper and for tall.
import ./doodles
import ./drawing { Drawing, Paper }
import ./hand { Hand, Pose }

pub table Example | label: Str               | seed: Int {
  garden          | "Butterfly and flower"   | 4
  weather         | "Snowflake and pinwheel" | 1
  cat             | "Cat and heart"          | 2
}

pub fn Example.draw(self, paper: Paper) -> Drawing {
  var hand = Hand(paper, @seed, shakiness: 1.15)
  match (self, paper) {
    (:garden, :wide) => {
      doodles.butterfly(edit hand, Pose { x: 360.0, y: 320.0, scale: 1.15, degrees: 12.0 })
      rooted_flower(edit hand, Pose { x: 920.0, y: 300.0 })
      doodles.flight_path(edit hand, Pose { x: 260.0, y: 660.0 })
    }
    (:garden, :tall) => {
      doodles.butterfly(edit hand, Pose { x: 300.0, y: 240.0, degrees: 12.0 })
      rooted_flower(edit hand, Pose { x: 510.0, y: 600.0, scale: 0.74 })
      doodles.flight_path(edit hand, Pose { x: 190.0, y: 760.0, scale: 0.75 })
    }
    (:weather, :wide) => {
      doodles.snowflake(edit hand, Pose { x: 390.0, y: 400.0, scale: 1.1, degrees: -60.0 }, 4)
      doodles.pinwheel(edit hand, Pose { x: 950.0, y: 400.0 }, 5, 3)
    }
    (:weather, :tall) => {
      doodles.snowflake(edit hand, Pose { x: 320.0, y: 320.0, degrees: -60.0 }, 4)
      doodles.pinwheel(edit hand, Pose { x: 510.0, y: 780.0, scale: 0.8 }, 5, 3)
    }
    (:cat, :wide) => {
      doodles.cat(edit hand, Pose { x: 420.0, y: 450.0, scale: 1.2, degrees: -7.0 })
      doodles.heart(edit hand, Pose { x: 960.0, y: 260.0, scale: 1.2, degrees: 16.0 })
    }
    (:cat, :tall) => {
      doodles.cat(edit hand, Pose { x: 350.0, y: 680.0, scale: 1.1, degrees: -7.0 })
      doodles.heart(edit hand, Pose { x: 500.0, y: 170.0, degrees: 16.0 })
    }
  }

  copy hand.drawing
}

fn rooted_flower(edit hand: Hand, pose: Pose) {
  doodles.stem(edit hand, pose)
  doodles.flower(edit hand, Pose { ..pose, degrees: -90.0 }, 6, 4)
}

test "every example fits on its paper" (example: Example, paper: Paper) {
  for stroke in example.draw(paper).strokes {
    expect stroke.points.all(p => 0.0 < p.x < paper.width and 0.0 < p.y < paper.height)
  }
}
