// A guess is one symmetry, with the families near each other that bear it out.
import ./curve { distance }
import ./family { Family, gather }
import ./fitting { refit }
import ./pool { Pool }
import ./symmetry { Kind, Symmetry }

// One pair of good copies scores nearly 1, so this takes at least such a pair, or two plain ones.
const least_score = 0.62

pub data Guess { symmetry: Symmetry, families: List<Family>, strokes: List<Int>, score: F64 }

// Tests a rough symmetry on the strokes around `anchor`, and returns it refined if it's convincing.
pub fn grow(pool: Pool, rough: Symmetry, anchor: Int) -> Guess? {
  var symmetry = copy rough
  var families: List<Family> = [try gather(pool, symmetry, anchor, [])]
  if not is_promising(symmetry.kind, families[0]) { return none }
  for _ in 0..2 {
    symmetry = refit(pool, symmetry, families.flat_map(family => family.links(symmetry.kind)))
    families = try spread_out(pool, symmetry, anchor)
  }

  score = families.sum(family => evidence(pool, symmetry.kind, family)) * likelihood(symmetry.kind)
  if score < least_score or not is_promising(symmetry.kind, families[0]) { return none }
  if families.size == 1 and is_distant_pair(pool, families[0]) { return none }
  Guess { symmetry, families, strokes: families.flat_map(family => family.strokes()), score }
}

// Any two copies are some turn apart, so it takes three to suggest a center.
fn is_promising(kind: Kind, family: Family) -> Bool {
  family.members.size >= (if kind.order <= 2 { 2 } else { max(3, kind.order.ceil_div(3)) })
}

// With nothing else to tie them together, two strokes that are far apart are two things.
fn is_distant_pair(pool: Pool, family: Family) -> Bool {
  [a, b] = family.strokes() else return false
  pool.outlines[a].gap(pool.outlines[b]) > pool.outlines[a].extent()
}

// Gathers families outward from the anchor. It stops at open paper, so that another object doesn't
// join this one just because it happens to lie on the same line.
fn spread_out(pool: Pool, symmetry: Symmetry, anchor: Int) -> List<Family>? {
  var families: List<Family> = [try gather(pool, symmetry, anchor, [])]
  var used = families[0].strokes(), untried = pool.free_strokes(), next = 0
  while next < used.size {
    from = pool.outlines[used[next]]
    reach = 20.0 + 0.6 * max(from.extent(), distance(from.middle, symmetry.center))
    near = untried.filter(stroke => from.gap(pool.outlines[stroke]) <= reach)
    untried.retain(stroke => not near.has(stroke))
    for stroke in near {
      if used.has(stroke) { continue }
      family = gather(pool, symmetry, stroke, used) else continue
      used += family.strokes()
      families.push(family)
    }

    next += 1
  }

  families
}

// Each copy after the first counts, and so does a stroke's likeness to itself, though for less.
// They count for less again if they're poor or plain, or if many of their partners are missing.
fn evidence(pool: Pool, kind: Kind, family: Family) -> F64 {
  size = F64(family.members.size)
  copies = size - 1.0 + (if family.own_motions.is_empty() { 0.0 } else { 0.1 + 0.15 * size })
  weight = if pool.outlines[family.members[0].stroke].is_plain { 0.55 } else { 1.0 }
  copies * weight * (1.0 - family.mismatch.powi(2)) * family.fullness(kind).sqrt()
}

// People seldom aim for some symmetries, so a near tie goes to the more usual one.
fn likelihood(kind: Kind) -> F64 {
  match kind.order {
    1 => 1.0
    2 => 0.75
    3..=6 | 8 => 1.2
    else => 1.1
  }
}

// Returns how much of this guess the other one covers, from 0 to 1.
pub fn Guess.share_in(self, strokes: [Int]) -> F64 {
  F64(@strokes.count(stroke => strokes.has(stroke))) / F64(@strokes.size)
}

// Returns how alike the partners are, from 0 to 1.
pub fn Guess.closeness(self) -> F64 {
  1.0 - @families.sum(family => family.mismatch * F64(family.members.size)) / F64(@strokes.size)
}
