// Chooses among the guesses, which overlap, so that each figure on the sheet gets one. A figure is
// what the search takes for one thing, such as a butterfly. An object is one that the person made.
import ./drawing { Stroke }
import ./family { poor_mismatch }
import ./findings { Finding, are_separate }
import ./guess { Guess, on_free_strokes }
import ./pool { Pool }
import ./proposals { propose }
import ./wishes {
  PlacedWish, Wish, enforce, is_sound, place, pressed_guesses, read_alone_as_wished, read_as_wished,
  was_chosen_alone,
}

// A finding moves its strokes only if they have partners, or it's one stroke that was asked for.
pub spec fn is_warranted(found: Finding, strokes: [Stroke], wishes: [Wish]) -> Bool {
  found.is_only_offered
    or found.guess.strokes.size >= 2
    or (any at, stroke in strokes {
      found.guess.strokes == [at] and was_chosen_alone(wishes, stroke.id)
    })
}

// Returns a finding for each card. wishes.stet says how the person's presses are obeyed.
pub fn search(strokes: [Stroke], wishes: [Wish] = []) -> List<Finding> {
  claim are_separate(result)
  claim every found in result { found.guess.has_partners() or found.guess.strokes.size == 1 }
  claim every found in result { is_warranted(found, strokes, wishes) }

  placed = place(wishes, strokes)
  var pool = Pool(strokes)
  (proposals, pressed) = (propose(pool), pressed_guesses(pool, placed))
  var findings = find_figures(edit pool, proposals, pool.free_strokes(), placed)
  given_up = enforce(edit findings, edit pool, pressed, proposals, placed)
  findings += find_figures(edit pool, proposals, given_up, placed)
  findings + find_lone_strokes(pool, placed)
}

// Returns a finding for each figure that has some of these strokes, and takes it out of the pool.
fn find_figures(
  edit pool: Pool,
  proposals: [Guess],
  strokes: [Int],
  wishes: [PlacedWish],
) -> List<Finding> {
  proved require every guess in proposals { guess.has_partners() }
  claim are_separate(result)
  claim every stroke: Int {
    if pool.has(stroke) { (old pool).has(stroke) }
  }

  claim every found in result {
    found.guess.is_within(old pool) and found.guess.has_left(pool) and found.guess.has_partners()
  }

  var findings = List<Finding>(), untried = guesses_about(pool, proposals, strokes)
  while not untried.is_empty() {
    // Findings can't overlap, since their strokes have left the pool.
    invariant are_separate(findings)
    invariant every found in findings { found.guess.has_left(pool) and found.guess.has_partners() }

    // The strokes of every guess that's still to be tried are in the pool.
    invariant every guess in untried { guess.is_within(pool) and guess.has_partners() }

    // Figures are told apart first, so that a choice about one can't take another's strokes.
    figures = take_figures(edit pool, untried)
    for at, figure in figures {
      invariant are_separate(findings)

      invariant every later in at..figures.size {
        figures[later].has_left(pool)
          and (every found in findings { found.guess.is_apart_from(figures[later]) })
      }

      pool.put_back(figure.strokes)
      finding = read_as_wished(pool, figure, proposals, wishes)
      pool.take_out(finding.guess.strokes)
      findings.push(finding)
    }

    // The strokes that a runner-up has no use for may be a figure of their own.
    untried = guesses_about(pool, proposals, figures.flat_map(figure => figure.strokes))
  }

  findings
}

// Returns a finding for each free stroke that has a symmetry by itself.
fn find_lone_strokes(pool: Pool, wishes: [PlacedWish]) -> List<Finding> {
  claim are_separate(result)
  claim every found in result { found.guess.is_within(pool) and is_sound(found, wishes) }

  var findings = List<Finding>()
  left_over = pool.free_strokes()
  for at, stroke in left_over {
    invariant every found in findings {
      every later in at..left_over.size { not found.guess.strokes.has(left_over[later]) }
    }

    if read_alone_as_wished(pool, stroke, wishes) is some(finding) { findings.push(finding) }
  }

  findings
}

// Returns the proposals that have any of these strokes still free, as they now stand.
fn guesses_about(pool: Pool, proposals: [Guess], strokes: [Int]) -> List<Guess> {
  proved require every guess in proposals { guess.has_partners() }
  claim every guess in result { guess.is_within(pool) and guess.has_partners() }

  free = strokes.filter(stroke => pool.is_free(stroke))
  proposals
    .filter(guess => guess.share_in(free) > 0.0)
    .filter_map(guess => on_free_strokes(pool, guess))
}

// Returns the best guess for each figure, and takes its strokes out of the pool.
fn take_figures(edit pool: Pool, take guesses: List<Guess>) -> List<Guess> {
  proved require every guess in guesses { guess.is_within(pool) and guess.has_partners() }
  claim every stroke: Int {
    if pool.has(stroke) { (old pool).has(stroke) }
  }

  claim every figure in result {
    figure.is_within(old pool) and figure.has_left(pool) and figure.has_partners()
  }

  claim every later in 0..result.size {
    every earlier in 0..later { result[earlier].is_apart_from(result[later]) }
  }

  var figures = List<Guess>()
  while not guesses.is_empty() {
    invariant every guess in guesses { guess.is_within(pool) and guess.has_partners() }

    guesses.sort_by(guess => (-guess.score).ordered_bits())
    if is_several_figures(guesses[0], guesses) {
      _ = guesses.remove(0)
      continue
    }

    best = copy guesses[robbed_neighbor(guesses) else 0]
    pool.take_out(best.strokes)
    figures.push(best)
    guesses = guesses.filter_map(guess => on_free_strokes(pool, guess))
  }

  figures
}

// A large figure's guess may take in a few of its neighbor's strokes, as poor partners or as their
// own. If the first guess has done that, this finds the neighbor's own guess, which should be
// settled before it.
fn robbed_neighbor(guesses: [Guess]) -> Int? {
  first = guesses[0]
  core = first.families
    .filter(family => family.members.size >= 2 and family.mismatch < poor_mismatch)
    .flat_map(family => family.strokes())
  if core.is_empty() { return none }

  var spoken_for = List<Int>()
  for i, other in guesses {
    if other.score < 1.2 or other.share_in(core) > 0.0 { continue }
    if other.share_in(first.strokes) > 0.0
        and other.share_in(spoken_for) == 0.0
        and not is_several_figures(other, guesses) {
      return i
    }

    spoken_for += other.strokes
  }

  none
}

// Two butterflies side by side mirror each other, but each one's own mirror explains nearly as
// much.
fn is_several_figures(whole: Guess, others: [Guess]) -> Bool {
  // One arm of a snowflake isn't a figure, so a turn's parts have to be much smaller than it is.
  largest_part = if whole.symmetry.kind.order > 2 { 0.2 } else { 0.7 }
  var covered = List<Int>(), parts = 0, score = 0.0
  for part in others.sorted_by(guess => (-density(guess)).ordered_bits()) {
    inside = part.share_in(whole.strokes)
    is_part = inside >= 0.3 and whole.share_in(part.strokes) <= largest_part
    if not is_part or part.share_in(covered) > 0.0 { continue }
    covered += part.strokes
    parts += 1
    score += inside * part.score
  }

  parts >= 2 and score >= 0.7 * whole.score
}

// A real figure scores well for its size, and a sweep of chance matches doesn't.
fn density(guess: Guess) -> F64 { guess.score / F64(guess.strokes.size).pow(0.7) }
