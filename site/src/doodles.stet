// Figures for the examples. Each is laid out perfectly, and it's the hand that makes it lopsided.
import math { tau }
import ./drawing { Ink, Style }
import ./hand { Hand, Pose, Route }

fn line(ink: Ink) -> Style { Style { ink } }
fn wash(ink: Ink) -> Style { Style { ink, is_filled: true } }

pub fn oval(x: F64, y: F64, half_width: F64, half_height: F64) -> Route {
  List.filled_by(11, i => {
    angle = tau * F64(i) / 10.0
    (x + half_width * angle.sin(), y - half_height * angle.cos())
  })
}

// Returns the pose for one of a figure's `order` arms.
fn arm(pose: Pose, index: Int, order: Int) -> Pose {
  Pose { ..pose, degrees: pose.degrees + 360.0 * F64(index) / F64(order) }
}

const upper_wing: Route = [
  (16, -20), (60, -105), (140, -165), (215, -160), (222, -90), (160, -20), (20, 2),
]

const lower_wing: Route = [
  (18, 14), (105, 12), (165, 60), (150, 135), (90, 160), (42, 110), (16, 34),
]

const antenna: Route = [(6, -72), (18, -125), (42, -168), (64, -176), (66, -158)]

// The spot on its lower wing has no partner yet.
pub fn butterfly(edit hand: Hand, pose: Pose) {
  hand.draw(pose, wash(:night), oval(0.0, 15.0, 15.0, 88.0))
  hand.draw_both(pose, wash(:violet), upper_wing)
  hand.draw_both(pose, wash(:lake), lower_wing)
  hand.draw_both(pose, line(:night), antenna)
  hand.draw_both(pose, wash(:marigold), oval(150.0, -98.0, 28.0, 28.0))
  hand.draw(pose, wash(:berry), oval(-100.0, 82.0, 19.0, 24.0))
}

const petal: Route = [
  (-8, -36), (-36, -85), (-32, -138), (0, -182), (0, -182), (32, -138), (36, -85), (8, -36),
]

pub fn flower(edit hand: Hand, pose: Pose, order: Int, petals: Int) {
  hand.draw(pose, wash(:marigold), oval(0.0, 0.0, 28.0, 28.0))
  for i in 0..petals { hand.draw(arm(pose, i, order), wash(:berry), petal) }
}

pub fn stem(edit hand: Hand, pose: Pose) {
  hand.draw(pose, line(:fern), [(0, 36), (-6, 150), (-30, 290), (-22, 430)])
  hand.draw(pose, wash(:fern), [
    (-26, 372), (10, 305), (112, 272), (112, 272), (70, 352), (-22, 380),
  ])
}

pub fn flight_path(edit hand: Hand, pose: Pose) {
  route: Route = [
    (-190, 70), (-90, 78), (-15, 35), (-25, -8), (-62, 8), (-25, 62), (70, 45), (140, -45),
  ]
  hand.draw(pose, line(:marigold), route)
}

pub fn snowflake(edit hand: Hand, pose: Pose, arms: Int) {
  for i in 0..arms {
    hand.draw(arm(pose, i, 6), line(:lake), [(0, -18), (0, -90), (0, -170), (0, -240)])
    hand.draw(arm(pose, i, 6), line(:lake), [(-42, -165), (0, -118), (0, -118), (42, -165)])
    hand.draw(arm(pose, i, 6), wash(:violet), oval(0.0, -262.0, 17.0, 17.0))
  }
}

const blade: Route = [
  (4, -12), (-22, -75), (5, -135), (85, -160), (85, -160), (48, -110), (45, -55), (12, -8),
]

pub fn pinwheel(edit hand: Hand, pose: Pose, order: Int, blades: Int) {
  for i in 0..blades { hand.draw(arm(pose, i, order), wash(:fern), blade) }
}

// It lacks one of its whiskers.
pub fn cat(edit hand: Hand, pose: Pose) {
  hand.draw(pose, wash(:marigold), oval(0.0, 0.0, 185.0, 150.0))
  hand.draw_both(pose, wash(:marigold), [(55, -140), (150, -235), (150, -235), (165, -75)])
  hand.draw_both(pose, wash(:fern), oval(72.0, -35.0, 24.0, 30.0))
  hand.draw(pose, wash(:berry), [(0, 48), (-22, 20), (-22, 20), (22, 20), (22, 20), (0, 48)])
  hand.draw_both(pose, line(:night), [(0, 50), (14, 82), (42, 88), (62, 70)])
  hand.draw_both(pose, line(:night), [(105, 30), (180, 8), (255, 4)])
  hand.draw(pose, line(:night), [(105, 68), (175, 84), (235, 122)])
}

const half_heart: Route = [(0, -45), (35, -92), (90, -85), (105, -25), (62, 45), (0, 110)]

pub fn heart(edit hand: Hand, pose: Pose) {
  hand.draw(pose, wash(:berry), half_heart + half_heart.reversed().map(((x, y)) => (-x, y)))
}
