// Chooses among the guesses, which overlap, so that each figure on the sheet gets one. A figure is
// what the search takes for one thing, such as a butterfly. An object is one that the person made.
import ./choices { chosen_guesses, overrules, upholds }
import ./drawing { Stroke }
import ./findings { Finding, are_separate, candidates_for, runners_up }
import ./guess { Guess, on_free_strokes }
import ./lone { guesses_alone }
import ./pool { Pool }
import ./proposals { propose }
import ./wishes {
  Choice, PlacedWish, Wish, choice_about_only, choice_for, left_as_drawn, place, was_chosen_alone,
}

// A finding moves its strokes only if they have partners, or it's one stroke that was asked for.
pub spec fn is_warranted(found: Finding, strokes: [Stroke], wishes: [Wish]) -> Bool {
  found.is_only_offered
    or found.guess.strokes.size >= 2
    or (any at, stroke in strokes {
      found.guess.strokes == [at] and was_chosen_alone(wishes, stroke.id)
    })
}

// The same, as the search knows it, and a guess of several strokes rests on real partners.
spec fn is_sound(found: Finding, wishes: [PlacedWish]) -> Bool {
  found.guess.has_partners()
    or (found.guess.strokes.size == 1
      and (found.is_only_offered
        or (any wish in wishes { wish.asks_to_even_only(found.guess.strokes[0]) })))
}

pub fn search(strokes: [Stroke], wishes: [Wish] = []) -> List<Finding> {
  claim are_separate(result)
  claim every found in result { found.guess.has_partners() or found.guess.strokes.size == 1 }
  claim every found in result { is_warranted(found, strokes, wishes) }

  placed = place(wishes, strokes)
  var pool = Pool(strokes)
  (proposals, chosen) = (propose(pool), chosen_guesses(pool, placed))
  var findings = find_figures(edit pool, proposals, pool.free_strokes(), placed)

  // A card that goes against a chosen symmetry gives up its strokes. The choice has its pick of
  // them, and the rest are searched again.
  as_drawn = left_as_drawn(placed)
  given_up = findings
    .filter(found => chosen.any(guess => overrules(found, guess, as_drawn)))
    .flat_map(found => found.guess.strokes)
  findings.retain(found => not found.guess.strokes.any(stroke => given_up.has(stroke)))
  pool.put_back(given_up)

  overruled = chosen.filter(guess => not findings.any(found => upholds(found, guess, as_drawn)))
  spoken_for = overruled.flat_map(guess => guess.strokes)
  for guess in overruled {
    invariant are_separate(findings)
    invariant every found in findings { found.guess.has_left(pool) and is_sound(found, placed) }

    finding = reinstate(pool, guess, spoken_for, proposals, placed) else continue
    pool.take_out(finding.guess.strokes)
    findings.push(finding)
  }

  findings += find_figures(edit pool, proposals, given_up, placed)

  left_over = pool.free_strokes()
  for at, stroke in left_over {
    invariant every found in findings {
      every later in at..left_over.size { not found.guess.strokes.has(left_over[later]) }
    }

    if find_alone(pool, placed, stroke) is some(finding) { findings.push(finding) }
  }

  findings
}

// Returns a finding for each figure that has some of these strokes, and takes it out of the pool.
fn find_figures(
  edit pool: Pool,
  proposals: [Guess],
  strokes: [Int],
  wishes: [PlacedWish],
) -> List<Finding> {
  proved require every guess in proposals { guess.has_partners() }
  claim are_separate(result)
  claim every stroke: Int {
    if pool.has(stroke) { (old pool).has(stroke) }
  }

  claim every found in result {
    found.guess.is_within(old pool) and found.guess.has_left(pool) and found.guess.has_partners()
  }

  var findings = List<Finding>(), untried = guesses_about(pool, proposals, strokes)
  while not untried.is_empty() {
    // Findings can't overlap, since their strokes have left the pool.
    invariant are_separate(findings)
    invariant every found in findings { found.guess.has_left(pool) and found.guess.has_partners() }

    // The strokes of every guess that's still to be tried are in the pool.
    invariant every guess in untried { guess.is_within(pool) and guess.has_partners() }

    // Figures are told apart first, so that a choice about one can't take another's strokes.
    figures = take_figures(edit pool, untried)
    for at, figure in figures {
      invariant are_separate(findings)

      invariant every later in at..figures.size {
        figures[later].has_left(pool)
          and (every found in findings { found.guess.is_apart_from(figures[later]) })
      }

      pool.put_back(figure.strokes)
      finding = read_as_wished(pool, figure, proposals, wishes)
      pool.take_out(finding.guess.strokes)
      findings.push(finding)
    }

    // The strokes that a runner-up has no use for may be a figure of their own.
    untried = guesses_about(pool, proposals, figures.flat_map(figure => figure.strokes))
  }

  findings
}

// Returns the proposals that have any of these strokes still free, as they now stand.
fn guesses_about(pool: Pool, proposals: [Guess], strokes: [Int]) -> List<Guess> {
  proved require every guess in proposals { guess.has_partners() }
  claim every guess in result { guess.is_within(pool) and guess.has_partners() }

  free = strokes.filter(stroke => pool.is_free(stroke))
  proposals
    .filter(guess => guess.share_in(free) > 0.0)
    .filter_map(guess => on_free_strokes(pool, guess))
}

// Returns the card for a chosen symmetry that the search didn't come up with. It leaves alone the
// strokes that other choices have spoken for.
fn reinstate(
  pool: Pool,
  chosen: Guess,
  spoken_for: [Int],
  proposals: [Guess],
  wishes: [PlacedWish],
) -> Finding? {
  proved require chosen.has_partners() or chosen.strokes.size == 1,
    every guess in proposals { guess.has_partners() }
  claim if result is some(found) { found.guess.is_within(pool) and is_sound(found, wishes) }

  var room = copy pool
  room.take_out(spoken_for.filter(stroke => not chosen.strokes.has(stroke)))
  if not chosen.strokes.all(stroke => room.is_free(stroke)) { return none }
  if chosen.strokes is [stroke] { return find_alone(room, wishes, stroke) }

  others = runners_up(room, chosen, proposals)
  room.take_out(left_as_drawn(wishes).filter(stroke => not chosen.strokes.has(stroke)))
  guess = chosen.with_neighbors(room)
  Finding { candidates: candidates_for(guess, others + [guess]), guess }
}

// Returns the best guess for each figure, and takes its strokes out of the pool.
fn take_figures(edit pool: Pool, take guesses: List<Guess>) -> List<Guess> {
  proved require every guess in guesses { guess.is_within(pool) and guess.has_partners() }
  claim every stroke: Int {
    if pool.has(stroke) { (old pool).has(stroke) }
  }

  claim every figure in result {
    figure.is_within(old pool) and figure.has_left(pool) and figure.has_partners()
  }

  claim every later in 0..result.size {
    every earlier in 0..later { result[earlier].is_apart_from(result[later]) }
  }

  var figures = List<Guess>()
  while not guesses.is_empty() {
    invariant every guess in guesses { guess.is_within(pool) and guess.has_partners() }

    guesses.sort_by(guess => (-guess.score).ordered_bits())
    if is_several_figures(guesses[0], guesses) {
      _ = guesses.remove(0)
      continue
    }

    best = copy guesses[robbed_neighbor(guesses) else 0]
    pool.take_out(best.strokes)
    figures.push(best)
    guesses = guesses.filter_map(guess => on_free_strokes(pool, guess))
  }

  figures
}

// Returns a figure's best guess, unless the person has chosen one of its runners-up.
fn read_as_wished(pool: Pool, figure: Guess, proposals: [Guess], wishes: [PlacedWish]) -> Finding {
  proved require figure.is_within(pool),
    figure.has_partners(),
    every guess in proposals { guess.has_partners() }
  claim result.guess.is_within(pool) and result.guess.has_partners()

  guesses = [copy figure] + runners_up(pool, figure, proposals)
  wished = guesses.find_where(
    guess => choice_for(wishes, guess.strokes) == some(:rival(guess.symmetry.kind))
  )
  chosen = guesses[wished else 0]
  Finding { guess: copy chosen, candidates: candidates_for(chosen, guesses) }
}

fn find_alone(pool: Pool, wishes: [PlacedWish], stroke: Int) -> Finding? {
  claim if result is some(finding) { finding.guess.strokes == [stroke] }
  claim if result is some(finding) {
    finding.is_only_offered or (any wish in wishes { wish.asks_to_even_only(stroke) })
  }

  guesses = guesses_alone(pool, stroke)
  choice = choice_about_only(wishes, stroke) else Choice.as_drawn
  best = try guesses.get(guesses.find_where(guess => choice == :rival(guess.symmetry.kind)) else 0)
  Finding {
    guess: copy best,
    candidates: candidates_for(best, guesses),
    is_only_offered: choice == :as_drawn,
  }
}

// A large figure's guess may take in a few of its neighbor's strokes, as poor partners or as their
// own. If the first guess has done that, this finds the neighbor's own guess, which should be
// settled before it.
fn robbed_neighbor(guesses: [Guess]) -> Int? {
  first = guesses[0]
  core = first.families
    .filter(family => family.members.size >= 2 and family.mismatch < 0.6)
    .flat_map(family => family.strokes())
  if core.is_empty() { return none }

  var spoken_for = List<Int>()
  for i, other in guesses {
    if other.score < 1.2 or other.share_in(core) > 0.0 { continue }
    if other.share_in(first.strokes) > 0.0
        and other.share_in(spoken_for) == 0.0
        and not is_several_figures(other, guesses) {
      return i
    }

    spoken_for += other.strokes
  }

  none
}

// Two butterflies side by side mirror each other, but each one's own mirror explains nearly as
// much.
fn is_several_figures(whole: Guess, others: [Guess]) -> Bool {
  // One arm of a snowflake isn't a figure, so a turn's parts have to be much smaller than it is.
  largest_part = if whole.symmetry.kind.order > 2 { 0.2 } else { 0.7 }
  var covered = List<Int>(), parts = 0, score = 0.0
  for part in others.sorted_by(guess => (-density(guess)).ordered_bits()) {
    inside = part.share_in(whole.strokes)
    is_part = inside >= 0.3 and whole.share_in(part.strokes) <= largest_part
    if not is_part or part.share_in(covered) > 0.0 { continue }
    covered += part.strokes
    parts += 1
    score += inside * part.score
  }

  parts >= 2 and score >= 0.7 * whole.score
}

// A real figure scores well for its size, and a sweep of chance matches doesn't.
fn density(guess: Guess) -> F64 { guess.score / F64(guess.strokes.size).pow(0.7) }
