// A guess is one symmetry, with the families near each other that bear it out.
import ./curve { distance }
import ./family { Family, gather }
import ./fitting { refit }
import ./outline { Outline }
import ./pool { Pool }
import ./symmetry { Kind, Symmetry }

// One fair pair of copies is enough to reach this.
const least_score = 0.42

pub data Guess { symmetry: Symmetry, families: List<Family>, strokes: List<Int>, score: F64 }

// Tests a rough symmetry on the strokes around `anchor`, and returns it refined if it's convincing.
pub fn grow(pool: Pool, rough: Symmetry, anchor: Int) -> Guess? {
  var symmetry = copy rough
  var families: List<Family> = [try gather(pool, symmetry, anchor, [])]
  if not is_promising(symmetry.kind, families[0]) { return none }
  for _ in 0..2 {
    symmetry = refit(pool, symmetry, families.flat_map(family => family.links(symmetry.kind)))
    families = try spread_out(pool, symmetry, anchor)
  }

  strokes = families.flat_map(family => family.strokes())
  var score =
    families.sum(family => evidence(pool, symmetry.kind, family)) * likelihood(symmetry.kind)
  if symmetry.kind.order > 2 and has_odd_stroke_at_center(pool, symmetry, strokes) { score *= 0.55 }
  if score < least_score or not is_promising(symmetry.kind, families[0]) { return none }
  if families.size == 1 and is_chance_pair(pool, families[0]) { return none }
  Guess { symmetry, families, strokes, score }
}

// Any two copies are some turn apart, so it takes three to suggest a center.
fn is_promising(kind: Kind, family: Family) -> Bool {
  family.members.size >= (if kind.order <= 2 { 2 } else { max(3, kind.order.ceil_div(3)) })
}

// With nothing else to tie them together, two strokes that are plain or far apart are two things.
fn is_chance_pair(pool: Pool, family: Family) -> Bool {
  [a, b] = family.strokes() else return false
  (ours, theirs) = (pool.outlines[a], pool.outlines[b])
  ours.is_plain or theirs.is_plain or ours.gap(theirs) > ours.extent()
}

// Four wings could be petals, but a body that lies across their center says that they aren't.
fn has_odd_stroke_at_center(pool: Pool, symmetry: Symmetry, strokes: [Int]) -> Bool {
  pool.free_strokes().any(stroke => {
    outline = pool.outlines[stroke]
    is_circle = outline.is_ring and outline.is_plain
    distance(outline.middle, symmetry.center) < 1.4 * outline.size
      and not is_circle
      and not strokes.has(stroke)
  })
}

// Gathers families outward from the anchor. It stops at open paper, so that another object doesn't
// join this one just because it happens to lie on the same line.
fn spread_out(pool: Pool, symmetry: Symmetry, anchor: Int) -> List<Family>? {
  var families: List<Family> = [try gather(pool, symmetry, anchor, [])]
  var used = families[0].strokes(), untried = pool.free_strokes(), next = 0
  while next < used.size {
    from = pool.outlines[used[next]]
    near = untried.filter(stroke => is_within_reach(from, pool.outlines[stroke], symmetry))
    untried.retain(stroke => not near.has(stroke))
    for stroke in near {
      if used.has(stroke) { continue }
      family = gather(pool, symmetry, stroke, used) else continue
      if is_sparse(symmetry.kind, family) and is_outside(pool, symmetry, stroke, used) { continue }

      used += family.strokes()
      families.push(family)
    }

    next += 1
  }

  families
}

// Among a turn's many motions, one often fits two of a neighbor's strokes by chance.
fn is_sparse(kind: Kind, family: Family) -> Bool {
  family.fullness(kind) <= 0.4 and not is_promising(kind, family)
}

fn is_outside(pool: Pool, symmetry: Symmetry, stroke: Int, figure: [Int]) -> Bool {
  remoteness = distance(pool.outlines[stroke].middle, symmetry.center)
  figure.all(other => {
    outline = pool.outlines[other]
    distance(outline.middle, symmetry.center) + outline.extent() / 2.0 < remoteness
  })
}

fn is_within_reach(from: Outline, to: Outline, symmetry: Symmetry) -> Bool {
  scale = max(max(from.extent(), to.extent()), distance(from.middle, symmetry.center))
  from.gap(to) <= 20.0 + 0.6 * scale
}

// Each copy after the first counts, and so does a stroke's likeness to itself, though for less.
// They count for less again if they're poor or plain, or if many of their partners are missing.
fn evidence(pool: Pool, kind: Kind, family: Family) -> F64 {
  size = F64(family.members.size)
  copies = size - 1.0 + (if family.own_motions.is_empty() { 0.0 } else { 0.2 * size })
  weight = if pool.outlines[family.members[0].stroke].is_plain { 0.55 } else { 1.0 }
  support = copies * weight * family.fullness(kind).sqrt() * (1.0 - family.mismatch.powi(2)).powi(2)

  // A butterfly's two feelers speak against a five-petaled flower, which would need ten.
  if is_sparse(kind, family) { -0.4 * weight } else { support }
}

// People seldom aim for some symmetries, so a near tie goes to the more usual one.
fn likelihood(kind: Kind) -> F64 {
  match kind.order {
    1 => 1.0
    2 => 0.75
    3..=6 | 8 | 12 => 1.2
    else => 1.1
  }
}

// Returns how much of this guess the other one covers, from 0 to 1.
pub fn Guess.share_in(self, strokes: [Int]) -> F64 {
  F64(@strokes.count(stroke => strokes.has(stroke))) / F64(@strokes.size)
}

// Returns how alike the partners are, from 0 to 1.
pub fn Guess.closeness(self) -> F64 {
  1.0 - @families.sum(family => family.mismatch * F64(family.members.size)) / F64(@strokes.size)
}
