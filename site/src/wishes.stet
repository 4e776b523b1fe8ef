// How a press on one of the search's cards is kept, and how it's obeyed.
//
// Cards are found afresh after every change, so `keep_press` keeps a press as a wish about some
// strokes. The search obeys a wish for a symmetry in two steps:
//
// 1. As it finds each figure, `read_as_wished` goes by the button that was pressed, if the figure
//    still has that runner-up. The search has placed that symmetry anew, so it suits the figure as
//    it is now. `read_alone_as_wished` does the same for a stroke that has a card to itself.
// 2. The search may have dropped the symmetry, or given its strokes to another card. So `enforce`
//    then checks the cards against the symmetry that the wish kept, and puts that back if need be.
//
// Older stored work has wishes that kept no symmetry. They get only the first step, and can lapse.
// That step serves today's wishes too, so no step is here for the older ones alone.
//
// "Leave as drawn" is a wish too, which `should_leave_as_drawn` applies to the finished cards.
import json { Json }
import ./drawing { Stroke, StrokeId }
import ./findings { Finding, are_separate, candidates_for, runners_up }
import ./grouping { Candidate, Group, Grouping, Move }
import ./guess { Guess, pair_up_among }
import ./lone { guesses_alone }
import ./pool { Pool }
import ./symmetry { Kind, Symmetry }

// Which of a card's buttons was pressed: the first, a runner-up, or "Leave as drawn".
pub type Choice = best_guess | rival(kind: Kind) | as_drawn

// There are three sorts of wish:
// - A pressed symmetry has the `symmetry` and the `strokes` that its button stood for.
// - "Leave as drawn" has no symmetry. It has all of the card's strokes, of which `latecomers`
//   joined the card after the search had found it.
// - An older page kept a pressed symmetry in that second way, and stored work may still have one.
pub data Wish {
  strokes: List<StrokeId>,
  choice: Choice,
  latecomers: List<StrokeId> = [],
  symmetry: Symmetry? = none,
}

pub Choice is Json
pub Wish is Json { symmetry as "guide" }

// Returns the choice that a card's button makes, if it's for the symmetry at this rank.
pub fn choice_at(card: Group, rank: Int) -> Choice {
  if rank == 0 { :best_guess } else { :rival(card.kinds()[rank]) }
}

pub fn candidate_for(card: Group, choice: Choice) -> Candidate? {
  match choice {
    :best_guess => copy card.candidates.first()
    :rival(kind) => copy card.candidates.first_where(it => it.symmetry.kind == kind)
    :as_drawn => none
  }
}

// `sheet` has the strokes as they are now, and `shown` has all of the cards that were on show.
pub fn keep_press(
  edit wishes: List<Wish>,
  sheet: [Stroke],
  card: Group,
  choice: Choice,
  shown: Grouping,
) {
  // The card may be left over from an earlier drawing, where the same ids named other strokes.
  on_card = card.moves.filter(move => sheet.has(move.stroke)).map(move => move.stroke.id)
  if on_card.is_empty() { return }

  if candidate_for(card, choice) is some(pressed) {
    strokes = pressed.strokes.filter(id => sheet.any(it => it.id == id))
    replaced = on_card + strays_of(wishes, on_card + strokes, shown)
    make_wish(
      edit wishes,
      Wish { strokes, choice, symmetry: pressed.symmetry },
      also_about: replaced,
    )
  } else {
    strokes = (on_card + strays_of(wishes, on_card, shown)).sorted()
    make_wish(edit wishes, Wish { strokes, choice, latecomers: card.latecomers })
  }
}

// Returns the strokes that were left as drawn together with these, and are on no card now, since a
// card's symmetries have different strokes. A press speaks for them too, or else they'd leave the
// card as drawn once they were back on it.
fn strays_of(wishes: [Wish], ids: [StrokeId], shown: Grouping) -> List<StrokeId> {
  wishes
    .filter(wish => wish.choice == :as_drawn and wish.strokes.any(id => ids.has(id)))
    .flat_map(wish => wish.strokes.filter(id => not ids.has(id) and not shown.has(id)))
}

// A new wish takes the place of any that were about its strokes, or those that it's `also_about`.
// But a figure that was left as drawn may have come apart since, and a choice about one part
// mustn't set the others moving.
pub fn make_wish(edit wishes: List<Wish>, take wish: Wish, also_about: [StrokeId] = []) {
  ids = wish.strokes + also_about
  let_move(edit wishes, ids)
  wishes.retain(older => not older.strokes.any(id => ids.has(id)))
  wishes.push(wish)
}

// These strokes are no longer left as drawn. A chosen symmetry keeps all of its strokes, or else a
// wish about a pair would turn into a wish about the other one alone.
pub fn let_move(edit wishes: List<Wish>, ids: [StrokeId]) {
  claim every id: StrokeId {
    is_left_as_drawn(wishes, id) == (is_left_as_drawn(old wishes, id) and not ids.has(id))
  }

  claim every id: StrokeId {
    if was_chosen_alone(wishes, id) { was_chosen_alone(old wishes, id) }
  }

  claim keeps_choices(old wishes, wishes)

  for edit wish in wishes {
    if wish.choice == :as_drawn { wish.strokes.retain(id => not ids.has(id)) }
  }

  wishes.retain(wish => not wish.strokes.is_empty())
}

// Whether every symmetry that was chosen for some strokes is still there, just as it was.
pub spec fn keeps_choices(before: [Wish], after: [Wish]) -> Bool {
  every chosen in before {
    chosen.choice == :as_drawn
      or chosen.strokes.is_empty()
      or (any kept in after { identical(kept, chosen) })
  }
}

pub fn is_left_as_drawn(wishes: [Wish], id: StrokeId) -> Bool {
  wishes.any(wish => wish.choice == :as_drawn and wish.strokes.has(id))
}

// If one stroke is left as drawn, so is its whole group, since partners move together.
pub fn should_leave_as_drawn(finding: Finding, moves: [Move], wishes: [Wish]) -> Bool {
  finding.is_only_offered or moves.any(move => is_left_as_drawn(wishes, move.stroke.id))
}

pub fn has_chosen_symmetry(wishes: [Wish], ids: [StrokeId]) -> Bool {
  wishes.any(wish => wish.choice != :as_drawn and wish.strokes.any(id => ids.has(id)))
}

// Whether a symmetry was chosen on the card that this stroke had to itself.
pub spec fn was_chosen_alone(wishes: [Wish], id: StrokeId) -> Bool {
  any wish in wishes { wish.choice != :as_drawn and wish.is_about_only(id) }
}

// Only in older stored work does a chosen symmetry have latecomers.
spec fn Wish.is_about_only(self, id: StrokeId) -> Bool {
  @strokes.has(id) and (every other in @strokes { other == id or @latecomers.has(other) })
}

// A wish that knows its strokes by their positions in the drawing, as the search does.
pub data PlacedWish {
  strokes: List<Int>,
  was_about_several: Bool,
  choice: Choice,
  symmetry: Symmetry? = none,
}

pub spec fn PlacedWish.asks_to_even_only(self, stroke: Int) -> Bool {
  @choice != :as_drawn and not @was_about_several and @strokes.has(stroke)
}

pub fn place(wishes: [Wish], strokes: [Stroke]) -> List<PlacedWish> {
  claim every placed in result {
    every at, stroke in strokes {
      if placed.asks_to_even_only(at) { was_chosen_alone(wishes, stroke.id) }
    }
  }

  wishes.map(wish => {
    founders = wish.strokes.filter(id => not wish.latecomers.has(id))
    PlacedWish {
      strokes: founders.filter_map(id => strokes.find_where(stroke => stroke.id == id)),
      was_about_several: founders.size > 1,
      choice: wish.choice,
      symmetry: wish.symmetry,
    }
  })
}

// A finding rests on real partners, or else it's one stroke that's only offered or was asked for.
pub spec fn is_sound(found: Finding, wishes: [PlacedWish]) -> Bool {
  found.guess.has_partners()
    or (found.guess.strokes.size == 1
      and (found.is_only_offered
        or (any wish in wishes { wish.asks_to_even_only(found.guess.strokes[0]) })))
}

// The first step: going by the button that was pressed.

// Returns a figure's best guess, unless the person has chosen one of its runners-up.
pub fn read_as_wished(
  pool: Pool,
  figure: Guess,
  proposals: [Guess],
  wishes: [PlacedWish],
) -> Finding {
  proved require figure.is_within(pool),
    figure.has_partners(),
    every guess in proposals { guess.has_partners() }
  claim result.guess.is_within(pool) and result.guess.has_partners()

  guesses = [copy figure] + runners_up(pool, figure, proposals)
  wished = guesses.find_where(
    guess => choice_for(wishes, guess.strokes) == some(:rival(guess.symmetry.kind))
  )
  chosen = guesses[wished else 0]
  Finding { guess: copy chosen, candidates: candidates_for(chosen, guesses) }
}

// Returns the latest choice that was made about mostly these strokes.
fn choice_for(wishes: [PlacedWish], strokes: [Int]) -> Choice? {
  wishes.last_where(
    wish => 2 * wish.strokes.count(it => strokes.has(it)) > wish.strokes.size
  )?.choice
}

// Returns none if the stroke has no symmetry by itself. One that it has is only offered, until the
// person chooses it.
pub fn read_alone_as_wished(pool: Pool, stroke: Int, wishes: [PlacedWish]) -> Finding? {
  claim if result is some(finding) { finding.guess.strokes == [stroke] }
  claim if result is some(finding) {
    finding.is_only_offered or (any wish in wishes { wish.asks_to_even_only(stroke) })
  }

  guesses = guesses_alone(pool, stroke)
  choice = choice_about_only(wishes, stroke) else Choice.as_drawn
  best = try guesses.get(guesses.find_where(guess => choice == :rival(guess.symmetry.kind)) else 0)
  Finding {
    guess: copy best,
    candidates: candidates_for(best, guesses),
    is_only_offered: choice == :as_drawn,
  }
}

// A wish that was made about a pair says nothing about the one that's left after an erasure.
fn choice_about_only(wishes: [PlacedWish], stroke: Int) -> Choice? {
  wishes.last_where(wish => not wish.was_about_several and wish.strokes == [stroke])?.choice
}

// The second step: putting back the symmetry that was kept.

// Returns a guess for each symmetry that was kept, with just the strokes that it was pressed for.
// One lapses if no two of those are partners any more, unless it was pressed for a stroke by
// itself. The pool should be whole.
pub fn pressed_guesses(pool: Pool, wishes: [PlacedWish]) -> List<Guess> {
  claim every guess in result { guess.has_partners() or guess.strokes.size == 1 }

  wishes.filter_map(wish => {
    // This passes over "Leave as drawn", and the wishes of older stored work.
    symmetry = try wish.symmetry
    paired = pair_up_among(pool, symmetry, wish.strokes)
    if not wish.was_about_several {
      return if paired.strokes.size == 1 { paired } else { none }
    }

    // A guess begins with real partners, and its first ones may have been erased.
    order = paired.families.sorted_by(it => it.members.size < 2).flat_map(it => it.strokes())
    guess = pair_up_among(pool, symmetry, order)
    if (try guess.families.first()).members.size >= 2 { guess } else { none }
  })
}

// Gives each pressed symmetry a card. Any card that goes against one gives up its strokes, and the
// pressed symmetry has its pick of them. Returns those strokes, so that the rest can be searched
// again.
pub fn enforce(
  edit findings: List<Finding>,
  edit pool: Pool,
  pressed: [Guess],
  proposals: [Guess],
  wishes: [PlacedWish],
) -> List<Int> {
  proved require are_separate(findings),
    every found in findings { found.guess.has_left(pool) and found.guess.has_partners() },
    every guess in pressed { guess.has_partners() or guess.strokes.size == 1 },
    every guess in proposals { guess.has_partners() }
  claim are_separate(findings)
  claim every found in findings { found.guess.has_left(pool) and is_sound(found, wishes) }

  as_drawn = strokes_left_as_drawn(wishes)
  given_up = findings
    .filter(found => pressed.any(guess => overrules(found, guess, as_drawn)))
    .flat_map(found => found.guess.strokes)
  findings.retain(found => not found.guess.strokes.any(stroke => given_up.has(stroke)))
  pool.put_back(given_up)

  cardless = pressed.filter(guess => not findings.any(found => upholds(found, guess, as_drawn)))
  spoken_for = cardless.flat_map(guess => guess.strokes)
  for guess in cardless {
    invariant are_separate(findings)
    invariant every found in findings { found.guess.has_left(pool) and is_sound(found, wishes) }

    finding = reinstate(pool, guess, spoken_for, proposals, wishes) else continue
    pool.take_out(finding.guess.strokes)
    findings.push(finding)
  }

  given_up
}

// Whether the card has the pressed symmetry, with the same partners as when it was pressed. It may
// have moved only to suit more strokes, and none of those may be one that's left as drawn.
fn upholds(found: Finding, pressed: Guess, as_drawn: [Int]) -> Bool {
  found.guess.symmetry.kind == pressed.symmetry.kind
    and (found.guess.symmetry == pressed.symmetry
      or found.guess.strokes.size > pressed.strokes.size)
    and found.guess.strokes.all(stroke => pressed.strokes.has(stroke) or not as_drawn.has(stroke))
    and pressed.families.all(ours => found.guess.families.any(theirs => {
      ours.strokes().all(stroke => theirs.has(stroke))
        and (ours.members.size == 1) == (theirs.members.size == 1)
    }))
}

// Whether the card has taken some of the pressed symmetry's strokes, or has a button that would.
fn overrules(found: Finding, pressed: Guess, as_drawn: [Int]) -> Bool {
  found.candidates.any(guess => guess.share_in(pressed.strokes) > 0.0)
    and not upholds(found, pressed, as_drawn)
}

// Returns the card for a pressed symmetry that the search didn't come up with. It leaves alone the
// strokes that other presses have spoken for.
fn reinstate(
  pool: Pool,
  pressed: Guess,
  spoken_for: [Int],
  proposals: [Guess],
  wishes: [PlacedWish],
) -> Finding? {
  proved require pressed.has_partners() or pressed.strokes.size == 1,
    every guess in proposals { guess.has_partners() }
  claim if result is some(found) { found.guess.is_within(pool) and is_sound(found, wishes) }

  var room = copy pool
  room.take_out(spoken_for.filter(stroke => not pressed.strokes.has(stroke)))
  if not pressed.strokes.all(stroke => room.is_free(stroke)) { return none }
  if pressed.strokes is [stroke] { return read_alone_as_wished(room, stroke, wishes) }

  others = runners_up(room, pressed, proposals)
  room.take_out(strokes_left_as_drawn(wishes).filter(stroke => not pressed.strokes.has(stroke)))
  guess = pressed.with_neighbors(room)
  Finding { candidates: candidates_for(guess, others + [guess]), guess }
}

fn strokes_left_as_drawn(wishes: [PlacedWish]) -> List<Int> {
  wishes.filter(wish => wish.choice == :as_drawn).flat_map(wish => wish.strokes)
}
