// What the search makes of one figure: the guess that its card shows, and the others that the card
// has buttons for.
import ./guess { Guess, on_free_strokes }
import ./pool { Pool }

const most_kinds = 3

// `candidates` are the guesses that its strokes would bear out, with the likeliest first. A lone
// stroke's symmetry is only offered, until the person chooses it. `latecomers` joined the guess
// after the search.
pub data Finding {
  guess: Guess,
  candidates: List<Guess>,
  is_only_offered: Bool = false,
  latecomers: List<Int> = [],
}

pub spec fn are_separate(findings: [Finding]) -> Bool {
  every i, ours in findings {
    every j, theirs in findings {
      i == j or (every stroke in ours.guess.strokes { not theirs.guess.strokes.has(stroke) })
    }
  }
}

// Returns the guesses that have most of the figure's strokes, with the best first.
pub fn runners_up(pool: Pool, figure: Guess, proposals: [Guess]) -> List<Guess> {
  proved require every guess in proposals { guess.has_partners() }
  claim every guess in result { guess.is_within(pool) and guess.has_partners() }

  proposals
    .filter(guess => figure.share_in(guess.strokes) > 0.5)
    .filter_map(guess => on_free_strokes(pool, guess))
    .filter(guess => figure.share_in(guess.strokes) > 0.5)
    .sorted_by(guess => (-guess.score).ordered_bits())
}

// Returns one guess for each of a card's kinds. The first kind is always listed, since it's the way
// back from a runner-up.
pub fn candidates_for(chosen: Guess, guesses: [Guess]) -> List<Guess> {
  var listed = List<Guess>()
  for guess in guesses {
    kind = guess.symmetry.kind
    if listed.any(it => it.symmetry.kind == kind) { continue }
    if kind == chosen.symmetry.kind {
      listed.push(chosen)
    } else if listed.is_empty()
        or (listed.size < most_kinds and chosen.share_in(guess.strokes) > 0.5) {
      listed.push(guess)
    }
  }

  listed
}
