// Figures that several modules' tests look for, and ways to move and measure them.
import math { tau }
import random
import ./curve { Point, direction, distance, distance_to, point }
import ./doodles
import ./drawing { Drawing, Points, Stroke, Style }
import ./hand { Hand, Pose, Route }
import ./symmetry { Kind, Symmetry }

pub const paper_middle = point(600.0, 400.0)
pub const middle_pose = Pose { x: 600.0, y: 400.0 }

pub fn upright_at_middle(kind: Kind) -> Symmetry {
  Symmetry { kind, center: paper_middle, tilt: tau / 4.0 }
}

// Returns the line, turned clockwise about the middle of the paper.
pub fn turned(line: Points, degrees: F64) -> Points {
  line.map(p => paper_middle + (p - paper_middle).rotate(direction(degrees.to_radians())))
}

// Returns the line's image in an upright mirror down the middle of the paper.
pub fn mirrored(line: Points) -> Points { line.map(p => point(1200.0 - p.x, p.y)) }

pub fn lines_of(strokes: [Stroke]) -> List<Points> { strokes.map(stroke => stroke.points) }

// Returns the strokes that `steps` draws.
pub fn sketch(seed: Int, shakiness: F64, steps: fn(edit Hand)) -> List<Stroke> {
  var hand = Hand(:wide, seed, shakiness: shakiness)
  steps(edit hand)
  copy hand.drawing.strokes
}

// Returns a stroke that follows each route exactly, around the middle of the paper.
pub fn unshaken(routes: [Route]) -> List<Stroke> {
  sketch(0, 0.0, hand => for route in routes { hand.draw(middle_pose, Style {}, route) })
}

// Each corner is given twice, to keep it sharp.
pub fn star(points: Int) -> Route {
  List.filled_by(4 * points + 1, i => {
    corner = (i + 1) / 2
    angle = tau * F64(corner) / F64(2 * points)
    radius = if corner % 2 == 0 { 160.0 } else { 70.0 }
    (radius * angle.sin(), -radius * angle.cos())
  })
}

// Returns two figures side by side. The seed picks which they are, and how near and how turned.
pub fn two_figures(seed: Int) -> List<Stroke> {
  var dice = random.new(seed)
  sketch(
    seed,
    1.0,
    hand => for i in 0..2 {
      x = 330.0 + F64(i * (330 + dice.below(200)))
      degrees = if seed % 2 == 0 { 0.0 } else { F64(dice.below(360)) }
      pose = Pose { x, y: 400.0, scale: 0.8, degrees }
      match dice.below(6) {
        0 => doodles.butterfly(edit hand, pose)
        1 => doodles.cat(edit hand, pose)
        2 => doodles.flower(edit hand, pose, 6, 3 + dice.below(4))
        3 => doodles.flower(edit hand, pose, 4 + dice.below(2), 4)
        4 => doodles.pinwheel(edit hand, pose, 5, 3 + dice.below(3))
        else => doodles.snowflake(edit hand, pose, 3 + dice.below(4))
      }
    },
  )
}

pub fn drawing_of(strokes: [Stroke]) -> Drawing {
  var drawing = Drawing(:wide)
  for stroke in strokes { drawing.add(stroke.style, stroke.points) }
  drawing
}

// Returns a drawing of these very lines, with no hand to bend them.
pub fn ruled(lines: [Points]) -> Drawing {
  var drawing = Drawing(:wide)
  for line in lines { drawing.add(Style {}, line) }
  drawing
}

pub fn dash(from: (F64, F64), to: (F64, F64)) -> Points {
  [point(from.0, from.1), point(to.0, to.1)]
}

pub fn through(places: [(F64, F64)]) -> Points { places.map(((x, y)) => point(x, y)) }

pub const hook = through([(600, 340), (600, 220), (660, 250)])

// The hook, turned by each quarter about (600, 400).
pub const other_hooks: List<Points> = [
  through([(660, 400), (780, 400), (750, 460)]),
  through([(600, 460), (600, 580), (540, 550)]),
  through([(540, 400), (420, 400), (450, 340)]),
]

pub const half_butterfly: List<Points> = [
  through([(620, 340), (820, 180), (790, 310), (640, 380)]),
  through([(620, 420), (760, 450), (720, 560), (680, 540)]),
]

pub const upper_wings: List<Points> = [
  through([(640, 340), (820, 180), (790, 310), (660, 380)]),
  through([(560, 340), (380, 180), (410, 310), (540, 380)]),
]

pub const lower_wings: List<Points> = [
  through([(640, 460), (820, 620), (790, 490), (660, 420)]),
  through([(560, 460), (380, 620), (410, 490), (540, 420)]),
]

pub const tails: List<Points> = [
  through([(640, 420), (760, 450), (720, 560), (680, 540)]),
  through([(560, 420), (440, 450), (480, 560), (520, 540)]),
]

// Leaves on stalks, whose blades are all drawn clockwise.
pub const right_leaf =
  through([(600, 500), (660, 440), (700, 360), (780, 320), (740, 400), (660, 440)])

pub const left_leaf =
  through([(600, 500), (540, 440), (460, 400), (420, 320), (500, 360), (540, 440)])

pub const large_leaf =
  through([(600, 500), (540, 440), (455, 400), (408, 308), (500, 355), (540, 440)])

pub const four_rays: List<Points> = [
  dash((675.0, 400.0), (750.0, 400.0)),
  dash((600.0, 475.0), (600.0, 556.0)),
  dash((525.0, 400.0), (450.0, 400.0)),
  dash((600.0, 325.0), (600.0, 256.0)),
]

// A roof, walls, a door and two windows, all a little lopsided.
pub const house: List<Points> = [
  through([(420, 430), (590, 270), (790, 420)]),
  through([(455, 430), (448, 660), (758, 668), (746, 424)]),
  through([(568, 662), (572, 550), (640, 545), (636, 665)]),
  through([(485, 470), (545, 468), (548, 525), (483, 528), (485, 470)]),
  through([(655, 462), (725, 466), (722, 532), (658, 526), (655, 462)]),
]

// Whether two lines have the same number of points, and each is within 2 units of the other's.
pub fn is_about(line: [Point], expected: [Point]) -> Bool {
  line.size == expected.size
    and List.filled_by(line.size, i => distance(line[i], expected[i])).all(gap => gap <= 2.0)
}

// Returns the farthest that either line strays from the other.
pub fn stray(a: [Point], b: [Point]) -> F64 {
  (a.map(p => distance_to(b, p)) + b.map(p => distance_to(a, p))).max() else 0.0
}

// Returns the area that a line encloses, once its ends are joined.
pub fn area_of(line: [Point]) -> F64 {
  List.filled_by(line.size, i => line[i].cross(line[(i + 1) % line.size])).sum().abs() / 2.0
}

// Six of a sun's eight rays.
pub fn six_rays() -> List<Points> {
  List.filled_by(6, i => {
    heading = direction((45.0 * F64(i)).to_radians())
    [point(600.0, 400.0) + heading * 75.0, point(600.0, 400.0) + heading * 150.0]
  })
}

// The same, with a disc between them.
pub fn unfinished_sun() -> List<Points> {
  disc: Points =
    List.filled_by(37, i => point(600.0, 400.0) + direction(tau * F64(i) / 36.0) * 58.0)
  six_rays() + [disc]
}

pub fn fir() -> List<Points> {
  var lines: List<Points> = [dash((600.0, 240.0), (600.0, 570.0))]
  for (y, reach) in [(270.0, 50.0), (340.0, 75.0), (410.0, 100.0), (480.0, 125.0)] {
    for side in [-1.0, 1.0] {
      lines.push(dash((600.0, y), (600.0 + side * reach, y + 50.0)))
    }
  }

  lines
}

// Returns dashes at any angle, strewn over a square patch in the middle of the paper. Each is from
// half of `longest` to all of it.
pub fn sprinkles(seed: Int, count: Int, side: F64, longest: F64) -> List<Points> {
  var dice = random.new(seed)
  List.filled_by(count, _ => {
    start = point(600.0, 400.0) + point(dice.float() - 0.5, dice.float() - 0.5) * side
    [start, start + direction(tau * dice.float()) * (longest * (0.5 + 0.5 * dice.float()))]
  })
}

// Returns forty blades along the bottom of the paper, which lean by up to 30 degrees.
pub fn grass(seed: Int) -> List<Points> {
  var dice = random.new(seed)
  List.filled_by(40, _ => {
    root = point(50.0 + 1100.0 * dice.float(), 700.0 + 60.0 * dice.float())
    heading = direction((-120.0 + 60.0 * dice.float()).to_radians())
    [root, root + heading * (30.0 + 30.0 * dice.float())]
  })
}
