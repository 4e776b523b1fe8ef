// Finds every symmetry that's worth considering, by trying out each two strokes that look alike.
import ./fitting { mirror_between, tilt_through, turn_between }
import ./guess { Guess, grow }
import ./pool { Pool }
import ./symmetry { Kind, Motion, Order, Symmetry, highest_order, kaleidoscope, mirror, turn }

// A stroke is tried against only its nearest lookalikes, which keeps a crowded sheet quick.
const mirror_tries = 8
const turn_tries = 4

// A turn is followed up only if the two strokes that suggest it have at most this mismatch.
const worst_proposed_turn = 0.7

pub fn propose(pool: Pool) -> List<Guess> {
  claim every guess in result { guess.is_within(pool) and guess.has_partners() }

  var guesses = List<Guess>()
  for stroke in pool.free_strokes() {
    ours = pool.outlines[stroke]
    for rank, other in pool.lookalikes_of(stroke) {
      theirs = pool.outlines[other]
      if ours.gap(theirs) > 2.0 * ours.extent() + 150.0 { break }
      if rank < mirror_tries and not is_known(guesses, mirror, stroke, other) {
        if grow(pool, mirror_between(ours, theirs), stroke) is some(guess) { guesses.push(guess) }
      }

      if rank < turn_tries { propose_turns(edit guesses, pool, stroke, other) }
    }
  }

  guesses
}

fn propose_turns(edit guesses: List<Guess>, pool: Pool, stroke: Int, other: Int) {
  proved require pool.has(stroke),
    every guess in guesses { guess.is_within(pool) and guess.has_partners() }
  claim every guess in guesses { guess.is_within(pool) and guess.has_partners() }

  for count in 2..=highest_order {
    order: Order = count
    if is_known(guesses, turn(order), stroke, other) { continue }
    (ours, theirs) = (pool.outlines[stroke], pool.outlines[other])
    rough = turn_between(ours, theirs, order)
    if ours.mismatch(theirs, rough.transform(Motion { steps: 1 })) > worst_proposed_turn {
      continue
    }

    guess = grow(pool, rough, stroke) else continue
    if with_mirrors(pool, guess) is some(richer) { guesses.push(richer) }
    guesses.push(guess)
  }
}

// Returns the best kaleidoscope about a turn's center. Its mirror would have to fold a stroke onto
// itself, or onto one that's near it.
fn with_mirrors(pool: Pool, guess: Guess) -> Guess? {
  proved require guess.is_within(pool)
  claim if result is some(richer) { richer.is_within(pool) and richer.has_partners() }

  anchor = guess.strokes[0]
  center = guess.symmetry.center
  others = pool.lookalikes_of(anchor).filter(other => not guess.families[0].strokes().has(other))
  tries = ([anchor] + others[..min(others.size, 2)]).filter_map(other => {
    tilt = tilt_through(center, pool.outlines[anchor], pool.outlines[other])
    grow(pool, Symmetry { kind: kaleidoscope(guess.symmetry.kind.order), center, tilt }, anchor)
  })

  prove every tried in tries { tried.is_within(pool) and tried.has_partners() }
  tries.max_by(it => it.score.ordered_bits())
}

fn is_known(guesses: [Guess], kind: Kind, stroke: Int, other: Int) -> Bool {
  guesses.any(guess => {
    guess.symmetry.kind == kind
      and guess.families.any(family => family.has(stroke) and family.has(other))
  })
}
