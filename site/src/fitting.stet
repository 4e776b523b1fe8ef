// Finds where a mirror line or a center has to be, for strokes to land on their partners.
//
// The sums here treat points as complex numbers, where `rotate` multiplies. If q is the image of p
// in a line through the origin, then the angle of p times q is twice the line's tilt.
import math { tau }
import ./alignment { alignments }
import ./curve { Point, angle_of, direction, point }
import ./family { Link }
import ./outline { Outline }
import ./pool { Pool }
import ./symmetry { Order, Symmetry, mirror, turn }

// Returns the mirror that best swaps two strokes, or that best folds one stroke onto itself.
pub fn mirror_between(a: Outline, b: Outline) -> Symmetry {
  center = a.middle.mix(b.middle, 0.5)
  Symmetry { kind: mirror, center, tilt: tilt_through(center, a, b) }
}

// Returns the tilt of the line through `center` that best swaps two strokes.
pub fn tilt_through(center: Point, a: Outline, b: Outline) -> F64 {
  (ours, theirs, is_ring) = a.samples_beside(b)
  var best = point(0.0, 0.0)
  for alignment in alignments(ours.size, is_ring) {
    total = sum_products(ours, a.middle - center, alignment.apply(theirs), b.middle - center)
    if total.length_squared() > best.length_squared() { best = total }
  }

  angle_of(best) / 2.0
}

fn sum_products(ours: [Point], our_offset: Point, theirs: [Point], their_offset: Point) -> Point {
  var total = point(0.0, 0.0)
  for i, p in ours { total += (p + our_offset).rotate(theirs[i] + their_offset) }
  total
}

// Returns the turn that carries the middle of `a` to the middle of `b` in this many steps.
pub fn turn_between(a: Outline, b: Outline, order: Order, steps: Int = 1) -> Symmetry {
  require 1 <= steps < order

  (pull, weight) = pull_on_center(a.middle, b.middle, tau * F64(steps) / F64(order))
  Symmetry { kind: turn(order), center: pull / weight }
}

// A turn R about c carries p to q when (1 - R) c = q - R p. Over several such turns, the least
// squares center is the sum of these pulls, divided by the sum of their weights.
fn pull_on_center(from: Point, to: Point, angle: F64) -> (Point, F64) {
  lever = point(1.0, 0.0) - direction(angle)
  pull = (to - from.rotate(direction(angle))).rotate(point(lever.x, -lever.y))
  (pull, lever.length_squared())
}

// Returns the symmetry of the same kind that suits all of the links best.
pub fn refit(pool: Pool, symmetry: Symmetry, links: [Link]) -> Symmetry {
  center = fit_center(pool, symmetry, links)
  var total = point(0.0, 0.0)
  for link in links {
    if not link.motion.is_flipped { continue }
    (from, to) = (pool.outlines[link.from], pool.outlines[link.to])
    (ours, paired, _) = from.land_on(to, symmetry.transform(link.motion))
    products = sum_products(ours, from.middle - center, paired, to.middle - center)
    total += products.rotate(direction(-symmetry.angle(link.motion)))
  }

  // Half of an angle is known only to within a half turn, which gives the same mirror lines.
  tilt = if total.length_squared() > 0.0 { angle_of(total) / 2.0 } else { symmetry.tilt }
  Symmetry { ..symmetry, center, tilt }
}

fn fit_center(pool: Pool, symmetry: Symmetry, links: [Link]) -> Point {
  var pulls = point(0.0, 0.0), weights = 0.0
  for link in links {
    (from, to) = (pool.outlines[link.from], pool.outlines[link.to])
    if link.motion.is_flipped and symmetry.kind != mirror { continue }
    (pull, weight) = if symmetry.kind == mirror {
      (from.middle.mix(to.middle, 0.5), 1.0)
    } else {
      pull_on_center(from.middle, to.middle, symmetry.angle(link.motion))
    }

    // Large strokes count for more, and dots still count.
    pulls += pull * (from.size + 1.0)
    weights += weight * (from.size + 1.0)
  }

  if weights > 0.0 { pulls / weights } else { symmetry.center }
}
