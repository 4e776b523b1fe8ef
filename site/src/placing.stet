// Finds the best place for the symmetry of a person's own object. The search asks whether there's
// one at all, but here its kind is given, and any fit is better than none.
import math { tau }
import ./curve { Point, distance }
import ./drawing { Stroke }
import ./family { Family }
import ./fitting { mirror_between, refit, tilt_through, turn_between }
import ./guess { Guess, pair_up }
import ./pool { Pool }
import ./search { search }
import ./symmetry { Kind, Motion, Symmetry, mirror, upright }

// Places are suggested by the largest strokes and a few of their lookalikes, and only the likeliest
// few are tried on every stroke. That keeps a large object quick.
const most_anchors = 12
const most_compared = 100
const most_of_a_sort = 4
const most_tries = 4

// Strokes suggest a place only if they'd have at most this mismatch there.
const worst_suggestion = 0.8

// A family's likeness to itself counts for this share of one more copy. It's under a half, so that
// a place never gains by splitting a family in two.
const own_share = 0.4

// A dot has no size, but counts for this much. It's a weight, and has nothing to do with `tremor`.
const dot_worth = 8.0

const flip = Motion { is_flipped: true }

// Returns the symmetry that a new object starts with.
pub fn first_symmetry(strokes: [Stroke]) -> Symmetry {
  require strokes.size > 0

  best = search(strokes)
      .max_by(found => (not found.is_only_offered, found.guess.score.ordered_bits()))
    else return best_place(strokes, mirror)
  best_place(strokes, best.guess.symmetry.kind, hint: best.guess.symmetry)
}

// `hint` is a place that's known to be good, which is kept unless another is really better.
pub fn best_place(strokes: [Stroke], kind: Kind, hint: Symmetry? = none) -> Symmetry {
  require strokes.size > 0
  claim result.kind == kind

  pool = Pool(strokes)
  var tries = suggestions(pool, kind).map(rough => refined(pool, rough))
  if hint is some(known) { tries.insert(0, pair_up(pool, known)) }

  var best = Symmetry { kind, center: middle_of_box(strokes), tilt: upright }, most = 0.0
  for guess in tries {
    score = fit_of(pool, guess, strokes.size)
    if score > 1.005 * most {
      best.center = guess.symmetry.center
      if kind.has_mirrors { best.tilt = guess.symmetry.tilt }
      most = score
    }
  }

  best
}

fn middle_of_box(strokes: [Stroke]) -> Point {
  var low = strokes[0].points[0], high = strokes[0].points[0]
  for stroke in strokes {
    for p in stroke.points { (low, high) = (low.min(p), high.max(p)) }
  }

  low.mix(high, 0.5)
}

// Returns rough places for the symmetry, with the likeliest first.
fn suggestions(pool: Pool, kind: Kind) -> List<Symmetry> {
  var anchors =
    pool.free_strokes().sorted_by(stroke => (-pool.outlines[stroke].size).ordered_bits())
  anchors.truncate(most_anchors)

  pairs =
    anchors.flat_map(anchor => likely_partners(pool, kind, anchor).map(other => (anchor, other)))
  turns = pairs.flat_map(((a, b)) => turns_for(pool, kind, a, b))
  centers = likeliest(pool, anchors, turns.map(it => it.1))
  if not kind.has_mirrors { return centers }

  var places = centers.map(it => Symmetry { ..it, kind, tilt: upright })
  for (a, b) in pairs {
    (ours, theirs) = (pool.outlines[a], pool.outlines[b])
    fold = Symmetry { ..mirror_between(ours, theirs), kind }

    // An oval or a straight line can be folded either way.
    folds = [copy fold, Symmetry { ..fold, tilt: fold.tilt + tau / 4.0 }].list()
      + centers.map(it => Symmetry {
        kind,
        center: it.center,
        tilt: tilt_through(it.center, ours, theirs),
      })

    places += folds.filter(it => ours.mismatch(theirs, it.transform(flip)) <= worst_suggestion)
  }

  likeliest(pool, anchors, places)
}

// Returns the stroke itself and its nearest lookalikes. In a crowded figure those may all be of
// other families, so it also returns the ones that are most like it when they're turned or flipped.
fn likely_partners(pool: Pool, kind: Kind, stroke: Int) -> List<Int> {
  ours = pool.outlines[stroke]
  var others = pool.lookalikes_of(stroke)
  others.truncate(most_compared)
  turned = closest(others, other => {
    turns_for(pool, kind, stroke, other).map(it => it.0).min() else 1.0
  })

  flipped = closest(others, other => {
    theirs = pool.outlines[other]
    if kind.has_mirrors {
      ours.mismatch(theirs, mirror_between(ours, theirs).transform(flip))
    } else {
      1.0
    }
  })

  var partners: List<Int> = [stroke]
  for other in others[..min(others.size, most_of_a_sort)] + turned + flipped {
    if not partners.has(other) { partners.push(other) }
  }

  partners
}

fn closest(strokes: [Int], mismatch_of: fn(Int) -> F64) -> List<Int> {
  var ranked =
    strokes.map(stroke => (mismatch_of(stroke), stroke)).sorted_by(it => it.0.ordered_bits())
  ranked.truncate(most_of_a_sort)
  ranked.map(it => it.1)
}

// Returns the turns that carry one stroke onto the other in however many steps, with their
// mismatches.
fn turns_for(pool: Pool, kind: Kind, a: Int, b: Int) -> List<(F64, Symmetry)> {
  (ours, theirs) = (pool.outlines[a], pool.outlines[b])
  var turns = List<(F64, Symmetry)>()
  for steps in 1..kind.order {
    rough = turn_between(ours, theirs, kind.order, steps: steps)
    mismatch = ours.mismatch(theirs, rough.transform(Motion { steps }))
    if mismatch <= worst_suggestion { turns.push((mismatch, rough)) }
  }

  turns
}

// Many pairs suggest nearly the same place, and only the best of those is kept.
fn likeliest(pool: Pool, anchors: [Int], places: [Symmetry]) -> List<Symmetry> {
  scored = places.map(place => (promise_of(pool, anchors, place), copy place))
  var kept = List<Symmetry>()
  for (_, place) in scored.sorted_by(it => (-it.0).ordered_bits()) {
    if kept.size < most_tries and not kept.any(other => is_same_place(other, place)) {
      kept.push(place)
    }
  }

  kept
}

fn is_same_place(a: Symmetry, b: Symmetry) -> Bool {
  distance(a.center, b.center) < 10.0 and (F64(a.kind.order) * (a.tilt - b.tilt)).sin().abs() < 0.1
}

// A quick score, by how well each anchor lands on the lookalike that's nearest to each of its
// places.
fn promise_of(pool: Pool, anchors: [Int], place: Symmetry) -> F64 {
  transforms = place.kind.motions()[1..].map(motion => place.transform(motion))
  anchors.sum(anchor => {
    ours = pool.outlines[anchor]
    level =
      pool.lookalikes_of(anchor).filter(it => ours.is_level_with(pool.outlines[it], place.center))
    transforms.sum(transform => {
      landing = transform.move(ours.middle)
      var nearest = anchor, least = (ours.middle - landing).length_squared()
      for other in level {
        gap = (pool.outlines[other].middle - landing).length_squared()
        if gap < least { (nearest, least) = (other, gap) }
      }

      worth(pool, anchor, ours.mismatch(pool.outlines[nearest], transform))
        * (if nearest == anchor { own_share } else { 1.0 })
    })
  })
}

// Large strokes count for more, and dots still count.
fn worth(pool: Pool, stroke: Int, mismatch: F64) -> F64 {
  (pool.outlines[stroke].size + dot_worth) * max(1.0 - mismatch.powi(2), 0.0).powi(2)
}

fn refined(pool: Pool, rough: Symmetry) -> Guess {
  var guess = pair_up(pool, rough)
  for _ in 0..2 {
    links = guess.families.flat_map(family => family.links(rough.kind))
    guess = pair_up(pool, refit(pool, guess.symmetry, links))
  }

  guess
}

// Returns 0 if nothing fits.
fn fit_of(pool: Pool, guess: Guess, stroke_count: Int) -> F64 {
  // Nearly any wing can be folded in half, which says nothing about the rest of half a butterfly.
  // An upright fold may be its body's.
  is_upright = guess.symmetry.tilt.cos().abs() < 0.35
  is_mirror = guess.symmetry.kind == mirror
  is_chance_fold = is_mirror
    and guess.families.all(family => family.members.size == 1)
    and 2 * guess.strokes.size <= stroke_count
  if is_chance_fold and not is_upright { return 0.0 }

  // A near tie goes to an upright mirror, which is the more usual.
  guess.families.sum(family => support(pool, family))
    * (if is_mirror and is_upright { 1.05 } else { 1.0 })
}

fn support(pool: Pool, family: Family) -> F64 {
  copies =
    F64(family.members.size - 1) + (if family.own_motions.is_empty() { 0.0 } else { own_share })
  copies * worth(pool, family.members[0].stroke, family.mismatch)
}
