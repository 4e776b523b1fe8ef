// Weighs how strongly some families bear out a symmetry.
import ./curve { distance }
import ./family { Family, has_own_strokes, poor_mismatch, strokes_in }
import ./pool { Pool }
import ./symmetry { Kind, Symmetry, mirror }

// One fair pair of copies is enough to reach this.
const least_score = 0.42

// A family can suggest a symmetry only if its mismatch is at most this. In a crowd the limit is the
// second, and falls as the crowd grows.
const worst_anchor = 0.8
const worst_anchor_in_crowd = 0.64

// A family is neat, or exact, if its mismatch is under this.
const neat_mismatch = 0.35
const exact_mismatch = 0.01

// Returns a score that grows with the number of good copies, or none if they aren't convincing.
// The first family is the one that suggested the symmetry.
pub fn weigh(pool: Pool, symmetry: Symmetry, families: [Family]) -> F64? {
  kind = symmetry.kind
  if not can_anchor(pool, kind, families[0]) { return none }
  if families.size == 1 and is_chance_pair(pool, families[0]) { return none }

  strokes = families.flat_map(family => family.strokes())
  stands_apart = is_scatter(pool, families[0], strokes)
    or (are_all_lines(pool, strokes) and hanging_together(pool, strokes).size < strokes.size)
  if stands_apart and not is_mostly_neat_rings(kind, families) { return none }

  var score = families.sum(family => support(kind, family) * rarity(pool, family, strokes))
  score *= likelihood(kind)
  if kind.order > 2 and has_odd_stroke_at_center(pool, symmetry, strokes) { score *= 0.55 }

  // A turn that's thinly supported over many strokes has only swept up chance matches.
  needed = least_score + (if kind.order > 2 { 0.18 * F64(max(strokes.size - 5, 0)) } else { 0.0 })
  if score >= needed { score } else { none }
}

// Whether a family is enough to suggest a symmetry, and to look for more of it around them.
pub fn can_anchor(pool: Pool, kind: Kind, family: Family) -> Bool {
  if not is_promising(kind, family) or family.mismatch > worst_anchor { return false }
  if kind == mirror and is_in_thicket(pool, family) { return false }

  // In a denser crowd some stroke lies nearer to any place, so the copies have to be closer.
  crowd = crowd_around(pool, kind, family)
  crowd < 2.0
    or (family.members.size >= 5 and family.mismatch < worst_anchor_in_crowd / crowd.sqrt())
}

// On each side of a fir or a feather, the lines run the same way. Where they crisscross, every two
// suggest a mirror, and following each of those up would sweep the whole patch.
fn is_in_thicket(pool: Pool, family: Family) -> Bool {
  [a, b] = family.strokes() else return false
  are_all_lines(pool, [a, b]) and count_crosswise(pool, a, b) + count_crosswise(pool, b, a) >= 10
}

// Counts the lines near this one, on its side of the mirror, that run in another direction.
fn count_crosswise(pool: Pool, line: Int, partner: Int) -> Int {
  (ours, theirs) = (pool.outlines[line], pool.outlines[partner])
  pool.neighbors_like(line).count(neighbor => {
    other = pool.outlines[neighbor]
    distance(other.middle, ours.middle) < distance(other.middle, theirs.middle)
      and ours.splays_from(other)
  })
}

// In hatching or a spray of bubbles, nearly every stroke has some partner, so only a close one
// counts.
pub fn is_lost_in_crowd(pool: Pool, kind: Kind, family: Family) -> Bool {
  crowd_around(pool, kind, family) >= 2.0
    and (family.mismatch > poor_mismatch or is_sparse(kind, family))
}

// Returns how many others like them a family's strokes each have nearby, if they're plain ones.
fn crowd_around(pool: Pool, kind: Kind, family: Family) -> F64 {
  first = pool.outlines[family.members[0].stroke]
  if not first.is_plain { return 0.0 }

  // Lines that splay apart, like a stick figure's legs or a fir's branches, aren't hatching.
  if kind == mirror and family.strokes().any(other => first.splays_from(pool.outlines[other])) {
    return 0.0
  }

  others = family.strokes()
    .sum(stroke => pool.neighbors_like(stroke).count(other => not family.has(other)))
  F64(others) / F64(family.members.size)
}

// Any two copies are some turn apart, so it takes three to suggest a center.
fn is_promising(kind: Kind, family: Family) -> Bool {
  family.members.size >= (if kind.order <= 2 { 2 } else { max(3, kind.order.ceil_div(3)) })
}

// A sparse family has only a couple of a turn's many places.
pub fn is_sparse(kind: Kind, family: Family) -> Bool {
  family.fullness(kind) <= 0.4 and not is_promising(kind, family)
}

// With nothing else to tie them together, two strokes that are plain or far apart are two things.
fn is_chance_pair(pool: Pool, family: Family) -> Bool {
  [a, b] = family.strokes() else return false
  (ours, theirs) = (pool.outlines[a], pool.outlines[b])
  ours.is_plain or theirs.is_plain or ours.gap(theirs) > ours.extent()
}

// Whether they're all dots or circles, and the anchor's stand clear of the rest. Those have no
// heading to agree on, so among stars or bubbles there are always a few that fit some symmetry.
fn is_scatter(pool: Pool, anchor: Family, strokes: [Int]) -> Bool {
  strokes.all(stroke => pool.outlines[stroke].is_round()) and anchor.strokes().any(stroke => {
    ours = pool.outlines[stroke]
    strokes.all(other => other == stroke or ours.gap(pool.outlines[other]) > 0.25 * ours.extent())
  })
}

// Leaves out the families that stand apart from a figure of lines, so that a fir isn't lost because
// two blades of the grass below it happen to match.
pub fn without_stray_lines(pool: Pool, kind: Kind, families: [Family]) -> List<Family> {
  proved require strokes_in(families).all_distinct(stroke => stroke)
  claim strokes_in(result).all_distinct(stroke => stroke)
  claim every stroke in strokes_in(result) { strokes_in(families).has(stroke) }

  strokes = families.flat_map(family => family.strokes())
  if not are_all_lines(pool, strokes) or is_mostly_neat_rings(kind, families) { return families }

  figure = hanging_together(pool, strokes)
  var kept = List<Family>()
  for at, family in families {
    invariant strokes_in(kept).all_distinct(stroke => stroke)
    invariant every stroke in strokes_in(kept) { strokes_in(families[..at]).has(stroke) }

    proof has_own_strokes(families, at)
    if at == 0 or family.strokes().all(line => figure.has(line)) { kept.push(family) }
  }

  kept
}

fn are_all_lines(pool: Pool, strokes: [Int]) -> Bool {
  strokes.all(stroke => pool.outlines[stroke].is_line)
}

// Returns the lines that can be reached from the first, as a fir's can. Among grass or rain there
// are always a few that fit some symmetry, but they stand apart.
fn hanging_together(pool: Pool, lines: [Int]) -> List<Int> {
  var reached: List<Int> = [lines[0]], next = 0
  while next < reached.size {
    from = pool.outlines[reached[next]]
    reached += lines.filter(line => from.hangs_on(pool.outlines[line]) and not reached.has(line))
    next += 1
  }

  reached
}

// Dots or lines that stand apart are a figure if they closely fill most of a ring, as on a clock's
// face.
fn is_mostly_neat_rings(kind: Kind, families: [Family]) -> Bool {
  least = max(5, (2 * kind.order).ceil_div(3))
  neat = families.filter(family => family.members.size >= least and family.mismatch < neat_mismatch)
  2 * neat.sum(family => family.members.size) > families.sum(family => family.members.size)
}

// Each copy after the first counts, and so does a stroke's likeness to itself, though for less.
// They count for less again if they're poor, or if many of their partners are missing.
fn support(kind: Kind, family: Family) -> F64 {
  // A butterfly's two feelers speak against a five-petaled flower, which would need ten.
  if is_sparse(kind, family) { return -0.4 }

  size = F64(family.members.size)
  copies = size - 1.0 + (if family.own_motions.is_empty() { 0.0 } else { max(0.2 * size, 0.4) })

  // An exact fit wins a near tie with a richer symmetry, which would bend the copies.
  fit = if size > 1.0 and family.mismatch < exact_mismatch {
    1.1
  } else {
    (1.0 - family.mismatch.powi(2)).powi(2)
  }

  copies * family.fullness(kind).sqrt() * fit
}

// Plain strokes match by chance, and all the more in a crowd of others like them, as in hatching.
fn rarity(pool: Pool, family: Family, explained: [Int]) -> F64 {
  first = family.members[0].stroke
  if not pool.outlines[first].is_plain { return 1.0 }
  crowd = pool.neighbors_like(first).count(other => not explained.has(other))
  0.55 / (1.0 + F64(crowd))
}

// People seldom aim for some symmetries, so a near tie goes to the more usual one.
fn likelihood(kind: Kind) -> F64 {
  match kind.order {
    1 => 1.0
    2 => 0.75
    4..=6 | 8 | 12 => 1.2
    else => 1.1
  }
}

// Four wings could be petals, but a body that lies across their center says that they aren't.
fn has_odd_stroke_at_center(pool: Pool, symmetry: Symmetry, explained: [Int]) -> Bool {
  pool.free_strokes().any(stroke => {
    outline = pool.outlines[stroke]
    is_circle = outline.is_ring and outline.is_plain
    distance(outline.middle, symmetry.center) < 1.4 * outline.size
      and not is_circle
      and not explained.has(stroke)
  })
}
