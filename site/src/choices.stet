// A symmetry that was pressed on a card is in force whatever else is on the sheet. The search may
// stop suggesting it, so it's worked out again from the place and the strokes that its wish kept.
import ./findings { Finding }
import ./guess { Guess, pair_up_among }
import ./pool { Pool }
import ./wishes { PlacedWish }

// Returns a guess for each chosen symmetry, with just the strokes that it was chosen for. One
// lapses if no two of those are partners any more, unless it was chosen for a stroke by itself.
pub fn chosen_guesses(pool: Pool, wishes: [PlacedWish]) -> List<Guess> {
  claim every guess in result { guess.has_partners() or guess.strokes.size == 1 }

  wishes.filter_map(wish => {
    symmetry = try wish.symmetry
    paired = pair_up_among(pool, symmetry, wish.strokes)
    if not wish.was_about_several {
      return if paired.strokes.size == 1 { paired } else { none }
    }

    // A guess begins with real partners, and its first ones may have been erased.
    order = paired.families.sorted_by(it => it.members.size < 2).flat_map(it => it.strokes())
    guess = pair_up_among(pool, symmetry, order)
    if (try guess.families.first()).members.size >= 2 { guess } else { none }
  })
}

// Whether the card has the chosen symmetry, with the same partners as when it was chosen. It
// may have moved only to suit more strokes, and none of those may be one that's left as drawn.
pub fn upholds(found: Finding, chosen: Guess, as_drawn: [Int]) -> Bool {
  found.guess.symmetry.kind == chosen.symmetry.kind
    and (found.guess.symmetry == chosen.symmetry or found.guess.strokes.size > chosen.strokes.size)
    and found.guess.strokes.all(stroke => chosen.strokes.has(stroke) or not as_drawn.has(stroke))
    and chosen.families.all(ours => found.guess.families.any(theirs => {
      ours.strokes().all(stroke => theirs.has(stroke))
        and (ours.members.size == 1) == (theirs.members.size == 1)
    }))
}

// Whether the card has taken some of the chosen strokes, or has a button that would.
pub fn overrules(found: Finding, chosen: Guess, as_drawn: [Int]) -> Bool {
  found.candidates.any(guess => guess.share_in(chosen.strokes) > 0.0)
    and not upholds(found, chosen, as_drawn)
}
