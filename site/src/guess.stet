// A guess is one symmetry, with the families near each other that bear it out.
import ./curve { distance }
import ./evidence { can_anchor, is_lost_in_crowd, is_sparse, weigh, without_stray_lines }
import ./family { Family, gather, has_own_strokes, poor_mismatch, strokes_in }
import ./fitting { refit }
import ./outline { Outline }
import ./pool { Pool }
import ./symmetry { Motion, Symmetry }

// Strokes whose boxes are this close count as touching.
const touching = 20.0

pub type Guess {
  pub readonly symmetry: Symmetry,
  pub readonly families: List<Family>,
  pub readonly strokes: List<Int>,
  pub readonly score: F64,
}
  claim @strokes == strokes_in(@families)
  claim @strokes.all_distinct(stroke => stroke)

pub fn Guess.new(symmetry: Symmetry, take families: List<Family>, score: F64) -> Guess {
  proved require strokes_in(families).all_distinct(stroke => stroke)

  strokes = families.flat_map(family => family.strokes())
  Guess { symmetry, families, strokes, score }
}

pub spec fn Guess.is_within(self, pool: Pool) -> Bool {
  every stroke in @strokes { pool.has(stroke) }
}

pub spec fn Guess.has_left(self, pool: Pool) -> Bool {
  every stroke in @strokes { not pool.has(stroke) }
}

pub spec fn Guess.is_apart_from(self, other: Guess) -> Bool {
  every stroke in @strokes { not other.strokes.has(stroke) }
}

pub spec fn Guess.extends(self, earlier: Guess) -> Bool {
  identical(@symmetry, earlier.symmetry)
    and @strokes.size >= earlier.strokes.size
    and (every stroke in earlier.strokes { @strokes.has(stroke) })
}

// Whether it rests on different strokes that are copies of each other, and not on one stroke's
// likeness to itself.
pub spec fn Guess.has_partners(self) -> Bool {
  @families.size >= 1 and @families[0].members.size >= 2 and @strokes.size >= 2
}

// Tests a rough symmetry on the strokes around `anchor`, and returns it refined if it's convincing.
pub fn grow(pool: Pool, rough: Symmetry, anchor: Int) -> Guess? {
  proved require pool.has(anchor)
  claim if result is some(guess) { guess.is_within(pool) and guess.has_partners() }

  var symmetry = copy rough
  var families: List<Family> = [try gather(pool, symmetry, anchor, [])]
  if not can_anchor(pool, symmetry.kind, families[0]) { return none }
  for _ in 0..2 {
    symmetry = refit(pool, symmetry, families.flat_map(family => family.links(symmetry.kind)))
    families = without_stray_lines(pool, symmetry.kind, try spread_out(pool, symmetry, anchor))
  }

  score = try weigh(pool, symmetry, families)
  Guess(symmetry, families, score)
}

// A guess that has lost strokes to a better one is tried again on those that are left.
pub fn on_free_strokes(pool: Pool, guess: Guess) -> Guess? {
  proved require guess.has_partners()
  claim if result is some(kept) { kept.is_within(pool) and kept.has_partners() }

  if guess.strokes.all(stroke => pool.is_free(stroke)) { return guess }
  left = guess.families.map(family => family.strokes().filter(stroke => pool.is_free(stroke)))
  anchors = try left.first_where(strokes => strokes.size >= 2)
  grow(pool, guess.symmetry, anchors[0])
}

// Gathers families outward from the anchor. It stops at open paper, so that another figure doesn't
// join this one just because it happens to lie on the same line. It also goes no further from a
// poor family, or on a crowded sheet it would creep from one chance match to the next.
fn spread_out(pool: Pool, symmetry: Symmetry, anchor: Int) -> List<Family>? {
  proved require pool.has(anchor)
  claim if result is some(found) {
    strokes_in(found).all_distinct(stroke => stroke)
      and (every stroke in strokes_in(found) { pool.has(stroke) })
  }

  var families: List<Family> = [try gather(pool, symmetry, anchor, [])]

  var used = families[0].strokes(), footholds = families[0].strokes()
  var untried = pool.free_strokes(), next = 0
  while next < footholds.size {
    invariant used == strokes_in(families) and used.all_distinct(it => it)
    invariant every it in used { pool.has(it) }
    invariant every it in untried { pool.has(it) }

    from = pool.outlines[footholds[next]]
    near = untried.filter(stroke => is_within_reach(from, pool.outlines[stroke], symmetry))
    if not near.is_empty() { untried.retain(stroke => not near.has(stroke)) }
    for stroke in near {
      if used.has(stroke) { continue }
      family = gather(pool, symmetry, stroke, used) else continue

      if is_lost_in_crowd(pool, symmetry.kind, family) { continue }

      // Among a turn's many motions, one often fits two of a neighbor's strokes by chance.
      if is_sparse(symmetry.kind, family) and is_outside(pool, symmetry, stroke, used) { continue }
      used += family.strokes()
      if family.mismatch < poor_mismatch { footholds += family.strokes() }
      families.push(family)
    }

    next += 1
  }

  families
}

fn is_within_reach(from: Outline, to: Outline, symmetry: Symmetry) -> Bool {
  remoteness = min(distance(from.middle, symmetry.center), 2.0 * from.extent() + 40.0)
  from.gap(to) <= touching + 0.6 * max(max(from.extent(), to.extent()), remoteness)
}

fn is_outside(pool: Pool, symmetry: Symmetry, stroke: Int, figure: [Int]) -> Bool {
  remoteness = distance(pool.outlines[stroke].middle, symmetry.center)
  figure.all(other => {
    outline = pool.outlines[other]
    distance(outline.middle, symmetry.center) + outline.extent() / 2.0 < remoteness
  })
}

// Returns the same symmetry, with any of the newcomers that have partners under it. It isn't
// weighed again, and it loses no stroke.
pub fn Guess.joined_by(self, pool: Pool, newcomers: [Int]) -> Guess {
  proved require @is_within(pool)
  claim result.is_within(pool) and result.extends(self)
  claim if @has_partners() { result.has_partners() }

  if newcomers.is_empty() { return self }

  var families = List<Family>(), used = List<Int>()
  for at, family in @families {
    invariant used == strokes_in(families) and used.all_distinct(it => it)
    invariant used.size >= strokes_in(@families[..at]).size
    invariant families.size == at
    invariant at == 0 or families[0].members.size >= @families[0].members.size
    invariant every it in strokes_in(@families[..at]) { used.has(it) }
    invariant every it in used {
      pool.has(it) and (strokes_in(@families[..at]).has(it) or not @strokes.has(it))
    }

    proof has_own_strokes(@families, at)
    others = copy used + @strokes.filter(stroke => not family.has(stroke))
    kept = family.regathered(pool, @symmetry, others)
    used += kept.strokes()
    prove every member in family.members { used.has(member.stroke) }
    families.push(kept)
  }

  for stroke in newcomers {
    invariant used == strokes_in(families) and used.all_distinct(it => it)
    invariant used.size >= @strokes.size and (every it in @strokes { used.has(it) })
    invariant every it in used { pool.has(it) }
    invariant if @has_partners() { families.size >= 1 and families[0].members.size >= 2 }

    if used.has(stroke) or not pool.is_free(stroke) { continue }
    family = gather(pool, @symmetry, stroke, used) else continue
    used += family.strokes()
    families.push(family)
  }

  Guess(@symmetry, families, @score)
}

// Returns the families that the pool's strokes have under a symmetry that was named for them. It
// needs no evidence, so bare lines, dots and circles count as much as any others.
pub fn pair_up(pool: Pool, symmetry: Symmetry) -> Guess {
  claim result.is_within(pool) and identical(result.symmetry, symmetry)

  Guess(symmetry, [], 0.0).joined_by(pool, pool.free_strokes())
}

// The same, for just these strokes, whose families are gathered in this order.
pub fn pair_up_among(pool: Pool, symmetry: Symmetry, strokes: [Int]) -> Guess {
  var own = copy pool
  own.take_out(pool.free_strokes().filter(stroke => not strokes.has(stroke)))
  Guess(symmetry, [], 0.0).joined_by(own, strokes)
}

// Returns the same symmetry, with any strokes around it that the search would have gathered too.
pub fn Guess.with_neighbors(self, pool: Pool) -> Guess {
  proved require @is_within(pool), @has_partners()
  claim result.is_within(pool) and result.has_partners()

  around = spread_out(pool, @symmetry, @strokes[0]) else return self
  reached = without_stray_lines(pool, @symmetry.kind, around).flat_map(family => family.strokes())
  @joined_by(pool, reached.filter(stroke => not @strokes.has(stroke)))
}

// Returns how much of this guess the other one covers, from 0 to 1.
pub fn Guess.share_in(self, strokes: [Int]) -> F64 {
  F64(@strokes.count(stroke => strokes.has(stroke))) / F64(@strokes.size)
}

pub fn Guess.empty_places(self) -> List<List<Motion>> {
  @families.map(family => family.empty_places(@symmetry.kind))
}

// Returns how alike the partners are, from 0 to 1.
pub fn Guess.closeness(self) -> F64 {
  1.0 - @families.sum(family => family.mismatch * F64(family.members.size)) / F64(@strokes.size)
}
