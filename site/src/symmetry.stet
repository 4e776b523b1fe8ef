// Mirror lines and centers of rotation, and the motions that carry a stroke onto its partners.
import json { Json }
import math { tau }
import ./curve { Point, direction, point }

pub const highest_order = 12

pub type Order = Int where 1 <= it <= highest_order

// A figure of this kind repeats `order` times around its center. With mirrors, it has that many
// mirror lines too, so a butterfly has order 1 and a snowflake has order 6.
pub data Kind { order: Order, has_mirrors: Bool }
pub Kind is Json

pub const mirror = Kind { order: 1, has_mirrors: true }

pub fn turn(order: Order) -> Kind { Kind { order, has_mirrors: false } }
pub fn kaleidoscope(order: Order) -> Kind { Kind { order, has_mirrors: true } }

// Returns every kind that can be named, with the most usual first.
pub fn all_kinds() -> List<Kind> {
  var kinds: List<Kind> = [mirror, kaleidoscope(2), turn(2)]
  for order in 3..=highest_order { kinds += [turn(order), kaleidoscope(order)] }
  kinds
}

pub fn Kind.label(self) -> Text {
  match (@order, @has_mirrors) {
    (1, true) => "Mirror"
    (2, true) => "Two mirrors"
    (2, false) => "Half turn"
    (_, true) => "{@order}-fold kaleidoscope"
    (_, false) => "{@order}-fold turn"
  }
}

// A flip over the first mirror line, if there is one, and then some steps around the center.
pub data Motion { steps: Int = 0, is_flipped: Bool = false }

pub const stay = Motion {}

// Returns every motion of this kind of symmetry, beginning with `stay`.
pub fn Kind.motions(self) -> List<Motion> {
  turns = List.filled_by(@order, steps => Motion { steps })
  if @has_mirrors { turns + turns.map(it => Motion { ..it, is_flipped: true }) } else { turns }
}

// Returns the one motion that does the same as `first` and then `second`.
pub fn Kind.chain(self, first: Motion, second: Motion) -> Motion {
  steps = if second.is_flipped { second.steps - first.steps } else { second.steps + first.steps }
  Motion { steps: steps.floor_mod(@order), is_flipped: first.is_flipped != second.is_flipped }
}

pub fn Kind.undoing(self, motion: Motion) -> Motion {
  if motion.is_flipped { motion } else { Motion { steps: (-motion.steps).floor_mod(@order) } }
}

// The tilt of a line that points to the top of the paper.
pub const upright = -tau / 4.0

// `tilt` is the angle of the first mirror line, which passes through the center.
pub data Symmetry { kind: Kind, center: Point, tilt: F64 = 0.0 }
pub Symmetry is Json

pub fn Symmetry.angle(self, motion: Motion) -> F64 { tau * F64(motion.steps) / F64(@kind.order) }

pub fn Symmetry.mirror_angles(self) -> List<F64> {
  @kind.motions().filter(motion => motion.is_flipped).map(flip => @tilt + @angle(flip) / 2.0)
}

// A motion with its sines and cosines worked out, for moving many points.
pub type Transform { center: Point, rotation: Point, is_flipped: Bool }

pub const unmoved = Transform {
  center: point(0.0, 0.0),
  rotation: point(1.0, 0.0),
  is_flipped: false,
}

pub fn Symmetry.transform(self, motion: Motion) -> Transform {
  // A flip over a tilted line is a flip over the horizontal, and then a turn by twice the tilt.
  angle = @angle(motion) + (if motion.is_flipped { 2.0 * @tilt } else { 0.0 })
  Transform { center: @center, rotation: direction(angle), is_flipped: motion.is_flipped }
}

pub fn Transform.swing(self, step: Point) -> Point {
  (if @is_flipped { point(step.x, -step.y) } else { step }).rotate(@rotation)
}

pub fn Transform.move(self, place: Point) -> Point { @center + @swing(place - @center) }

pub fn Symmetry.carry(self, motion: Motion, points: [Point]) -> List<Point> {
  transform = @transform(motion)
  points.map(place => transform.move(place))
}
