// Chooses among the guesses, which overlap, so that each object on the sheet gets one.
import ./drawing { Stroke }
import ./guess { Guess, grow }
import ./pool { Pool }
import ./proposals { propose }
import ./symmetry { Kind }

const most_rivals = 2

// `rivals` are the other kinds that the same strokes would bear out, with the likeliest first.
pub data Finding { guess: Guess, rivals: List<Kind> }

pub fn search(strokes: [Stroke]) -> List<Finding> {
  var pool = Pool(strokes), findings = List<Finding>()
  var guesses = propose(pool)
  while not guesses.is_empty() {
    guesses.sort_by(guess => (-guess.score).ordered_bits())
    best = guesses.remove(0)
    if is_several_objects(best, guesses) { continue }

    pool.take_out(best.strokes)
    findings.push(Finding { guess: best, rivals: rivals_of(best, guesses) })
    guesses = guesses.filter_map(guess => on_free_strokes(pool, guess))
  }

  findings
}

// Two butterflies side by side mirror each other, but each one's own mirror explains nearly as
// much.
fn is_several_objects(whole: Guess, others: [Guess]) -> Bool {
  if whole.symmetry.kind.order > 2 { return false }
  var covered = List<Int>(), parts = 0, score = 0.0
  for part in others {
    is_part = part.share_in(whole.strokes) >= 0.6 and whole.share_in(part.strokes) <= 0.7
    if not is_part or part.share_in(covered) > 0.0 { continue }
    covered += part.strokes
    parts += 1
    score += part.score
  }

  parts >= 2 and score >= 0.7 * whole.score
}

fn rivals_of(best: Guess, others: [Guess]) -> List<Kind> {
  var rivals = List<Kind>()
  for other in others {
    kind = other.symmetry.kind
    is_new = kind != best.symmetry.kind and not rivals.has(kind)
    if is_new and rivals.size < most_rivals and best.share_in(other.strokes) > 0.5 {
      rivals.push(kind)
    }
  }

  rivals
}

// A guess that has lost strokes to a better one is tried again on those that are left.
fn on_free_strokes(pool: Pool, guess: Guess) -> Guess? {
  if guess.strokes.all(stroke => pool.is_free(stroke)) { return guess }
  left = guess.families.map(family => family.strokes().filter(stroke => pool.is_free(stroke)))
  anchors = try left.first_where(strokes => strokes.size >= 2)
  grow(pool, guess.symmetry, anchors[0])
}
