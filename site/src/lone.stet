// A heart or a star may be drawn in one stroke, whose parts are each other's partners. Such a
// stroke has no other stroke for a partner, so it's evened out only if the person asks.
import math { tau }
import ./curve { Point, angle_of }
import ./family { gather_alone }
import ./fitting { mirror_between }
import ./guess { Guess }
import ./outline { Outline }
import ./pool { Pool }
import ./symmetry { Order, Symmetry, kaleidoscope, turn }

const smallest_size = 30.0
const worst_mismatch = 0.55

// Returns the symmetries that a stroke has by itself, with the best first.
pub fn guesses_alone(pool: Pool, stroke: Int) -> List<Guess> {
  claim every guess in result { guess.strokes == [stroke] }

  outline = pool.outlines[stroke]
  if not is_figure(outline) { return [] }

  fold = mirror_between(outline, outline)
  var symmetries: List<Symmetry> = [copy fold]
  for count in 2..=6 {
    order: Order = count
    symmetries += [
      Symmetry { ..fold, kind: kaleidoscope(order) },
      Symmetry { ..fold, kind: turn(order) },
    ]
  }

  symmetries
    .filter_map(symmetry => judge(pool, symmetry, stroke))
    .sorted_by(guess => (-guess.score).ordered_bits())
}

fn judge(pool: Pool, symmetry: Symmetry, stroke: Int) -> Guess? {
  claim if result is some(guess) { guess.strokes == [stroke] }

  family = try gather_alone(pool, symmetry, stroke)
  if family.mismatch > worst_mismatch { return none }

  // Of two symmetries that fit about as well, the richer says more.
  richness = F64(symmetry.kind.motions().size).pow(0.3)
  Guess(symmetry, [copy family], richness * (1.0 - family.mismatch))
}

// Nearly any oval, leaf or petal could be folded in half, so only a ring with a dent or a loop in
// it is worth asking about. Its bends add up to more than the one full turn of those.
fn is_figure(outline: Outline) -> Bool {
  outline.is_ring
    and not outline.is_plain
    and outline.size >= smallest_size
    and total_bend(outline.samples) > 1.35 * tau
}

fn total_bend(ring: [Point]) -> F64 {
  var total = 0.0
  for i, corner in ring {
    (before, after) =
      (corner - ring[(i - 1).floor_mod(ring.size)], ring[(i + 1) % ring.size] - corner)
    total += before.cross(after).atan2(before.dot(after)).abs()
  }

  total
}
