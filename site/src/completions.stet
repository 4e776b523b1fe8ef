// Adding a figure's ghosts mustn't change the symmetry that was chosen for it. So the search
// doesn't see those strokes, and finds just what it found before. They join their group afterward.
import json { Json }
import ./drawing { Points, Stroke, StrokeId }
import ./findings { Finding, are_separate }
import ./outline { Outline }
import ./pool { Pool }

// A stroke that comes this close to the box around one of a figure's is drawn on that figure.
const margin = 10.0

// `founders` are the strokes that the search found a chosen figure by, and `added` are the ghosts
// that were added to them.
pub data Completion { founders: List<StrokeId>, added: List<StrokeId> }
pub Completion is Json { founders as "object" }

pub fn record(edit completions: List<Completion>, founders: [StrokeId], id: StrokeId) {
  claim every other: StrokeId {
    is_added(completions, other) == (other == id or is_added(old completions, other))
  }

  if completions.find_where(it => it.founders == founders) is some(at) {
    completions[at].added.push(id)
  } else {
    completions.push(Completion { founders, added: [id] })
  }
}

pub fn is_added(completions: [Completion], id: StrokeId) -> Bool {
  completions.any(completion => completion.added.has(id))
}

pub fn strokes_to_search(strokes: [Stroke], completions: [Completion]) -> List<Stroke> {
  strokes.filter(stroke => not is_added(completions, stroke.id))
}

pub fn Completion.is_drawn_on(self, strokes: [Stroke], trail: Points) -> Bool {
  strokes.filter(stroke => @founders.has(stroke.id) or @added.has(stroke.id)).any(stroke => {
    outline = Outline(stroke.points)
    trail.any(place => outline.gap_to(place) <= margin)
  })
}

// Returns the findings, once the added strokes have joined them. `strokes` are those that were
// searched, and then the added ones.
pub fn complete(
  findings: [Finding],
  strokes: [Stroke],
  completions: [Completion],
) -> List<Finding> {
  proved require are_separate(findings)
  claim are_separate(result)

  // Every card is one that the search found, and only one that was just an offer can go.
  claim every after in result {
    any before in findings { continues(after, before) }
  }

  claim every before in findings {
    before.is_only_offered or (any after in result { continues(after, before) })
  }

  if completions.is_empty() { return findings }

  // A heart on a wing was only offered its own mirror, and gives that up if it now has a partner.
  is_settled = findings.map(found => {
    not found.is_only_offered or not added_to(found, strokes, completions).is_empty()
  })

  var pool = Pool(strokes), completed = List<Finding>()
  for at, found in findings {
    invariant every i in 0..at { not is_settled[i] or findings[i].guess.has_left(pool) }

    if is_settled[at] { pool.take_out(found.guess.strokes) }
  }

  for at, found in findings {
    invariant are_separate(completed)
    invariant every done in completed { done.guess.has_left(pool) }
    invariant every later in at..findings.size {
      if is_settled[later] {
        findings[later].guess.has_left(pool)
          and (every done in completed { done.guess.is_apart_from(findings[later].guess) })
      }
    }

    if not is_settled[at] { continue }
    pool.put_back(found.guess.strokes)
    guess = found.guess.joined_by(pool, added_to(found, strokes, completions))
    pool.take_out(guess.strokes)
    latecomers = guess.strokes.filter(stroke => not found.guess.strokes.has(stroke))
    completed.push(Finding { ..found, guess, latecomers })
  }

  offers = findings.filter(found => found.guess.strokes.all(stroke => pool.is_free(stroke)))
  completed + offers
}

// Whether it's the same card, with the same symmetry and buttons, and at least the same strokes.
pub spec fn continues(after: Finding, before: Finding) -> Bool {
  after.guess.extends(before.guess)
    and identical(after.candidates, before.candidates)
    and after.is_only_offered == before.is_only_offered
}

// Returns the positions of the strokes that were added to this finding's figure.
fn added_to(found: Finding, strokes: [Stroke], completions: [Completion]) -> List<Int> {
  completions
    .filter(it => found.guess.strokes.any(stroke => it.founders.has(strokes[stroke].id)))
    .flat_map(it => it.added.filter_map(id => strokes.find_where(stroke => stroke.id == id)))
}
