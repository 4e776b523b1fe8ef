// A family is a set of strokes that a symmetry carries onto each other, such as a flower's petals.
import ./curve { distance }
import ./openings { facing_motion }
import ./pool { Pool }
import ./symmetry { Kind, Motion, Symmetry, stay }

// `motion` carries the family's first stroke onto this one.
pub data Member { stroke: Int, motion: Motion }

// Only a mismatch under 1 is convincing, so there's no family with a worse one.
pub type Convincing = F64 where it < 1.0

// A family with a worse mismatch than this is poor. It's convincing, but could be there by chance,
// so the search doesn't spread out from it, or count it as a figure's core or among a crowd.
pub const poor_mismatch = 0.6

// `own_motions` carry the first stroke onto itself, as a flip does for a petal with even sides. A
// stroke that's alone in its family, such as a butterfly's body, is its own partner.
pub type Family {
  pub readonly members: List<Member>,
  pub readonly own_motions: List<Motion>,
  pub readonly mismatch: Convincing,
} where members.size >= 2 or (members.size == 1 and own_motions.size >= 1)
  claim @members.all_distinct(member => member.stroke)

pub spec fn strokes_in(families: [Family]) -> [Int] {
  families.flat_map(family => family.members.map(member => member.stroke))
}

// If no stroke is listed twice, then a family shares none with those before it.
pub proof fn has_own_strokes(families: [Family], at: Int) {
  require 0 <= at < families.size, strokes_in(families).all_distinct(stroke => stroke)
  claim every member in families[at].members { not strokes_in(families[..at]).has(member.stroke) }
}

// One stroke should land on another, or on itself, by this motion.
pub data Link { from: Int, to: Int, motion: Motion }

// Returns the family that `first` has among the free strokes, apart from those that are `used`.
pub fn gather(pool: Pool, symmetry: Symmetry, first: Int, used: [Int]) -> Family? {
  claim if result is some(family) {
    every member in family.members {
      member.stroke == first or (pool.has(member.stroke) and not used.has(member.stroke))
    }
  }

  members = [Member { stroke: first, motion: stay }] + find_partners(pool, symmetry, first, used)
  if members.size == 1 { return gather_alone(pool, symmetry, first) }

  mismatch = try Convincing.of(spread(pool, symmetry, links_among(symmetry.kind, members, stay)))
  own_motions = motions_in_place(pool, symmetry, first).filter(own => {
    // If the copies agree much better with each other than with their own images, then their
    // lean is meant, as on a pinwheel.
    spread(pool, symmetry, links_among(symmetry.kind, members, own))
      < min(1.25 * max(mismatch, 0.33) + 0.2, 1.0)
  })

  facing = members.map(member => {
    (ours, theirs) = (pool.outlines[first], pool.outlines[member.stroke])
    Member { ..member, motion: facing_motion(ours, theirs, symmetry, member.motion, own_motions) }
  })

  Family { members: facing, own_motions, mismatch }
}

// Returns this family with any new partners, unless one of those would take a member's place.
pub fn Family.regathered(self, pool: Pool, symmetry: Symmetry, used: [Int]) -> Family {
  claim result.members.size >= @members.size
  claim every member in @members { result.has(member.stroke) }
  claim every member in result.members {
    @has(member.stroke) or (pool.has(member.stroke) and not used.has(member.stroke))
  }

  grown = gather(pool, symmetry, @members[0].stroke, used) else return self
  if grown.members.size > @members.size and @members.all(member => grown.has(member.stroke)) {
    grown
  } else {
    self
  }
}

// Returns a family of one, if every motion carries the stroke onto itself.
pub fn gather_alone(pool: Pool, symmetry: Symmetry, stroke: Int) -> Family? {
  claim if result is some(family) { family.strokes() == [stroke] }

  members: List<Member> = [Member { stroke, motion: stay }]
  own_motions = motions_in_place(pool, symmetry, stroke)
  if own_motions.size < symmetry.kind.motions().size - 1 { return none }
  links = own_motions.flat_map(own => links_among(symmetry.kind, members, own))
  Family { members, own_motions, mismatch: try Convincing.of(spread(pool, symmetry, links)) }
}

// Returns the best partner for each motion, using no stroke twice.
fn find_partners(pool: Pool, symmetry: Symmetry, first: Int, used: [Int]) -> List<Member> {
  claim result.all_distinct(partner => partner.stroke)
  claim every partner in result {
    partner.stroke != first and pool.has(partner.stroke) and not used.has(partner.stroke)
  }

  lookalikes = pool.lookalikes_of(first).filter(other => {
    pool.outlines[first].is_level_with(pool.outlines[other], symmetry.center)
      and not used.has(other)
  })

  var offers = List<(F64, Member)>()
  for motion in symmetry.kind.motions()[1..] {
    invariant every made in offers { lookalikes.has(made.1.stroke) }

    transform = symmetry.transform(motion)
    for stroke in lookalikes {
      mismatch = pool.outlines[first].mismatch(pool.outlines[stroke], transform)
      if mismatch < 1.0 { offers.push((mismatch, Member { stroke, motion })) }
    }
  }

  var partners = List<Member>()
  for (mismatch, offer) in offers.sorted_by(it => it.0.ordered_bits()) {
    if partners.any(it => it.stroke == offer.stroke or it.motion == offer.motion) { continue }
    target = pool.outlines[offer.stroke]

    // A stroke that lies along the first one, as an outer ring does, isn't a copy of it.
    if pool.outlines[first].lies_on(target, min(mismatch + 0.3, 1.0)) { continue }

    // A whisker that has no partner mustn't take its neighbor's.
    transform = symmetry.transform(offer.motion)
    is_spoken_for =
      lookalikes.any(rival => pool.outlines[rival].mismatch(target, transform) < 0.8 * mismatch)
    if not is_spoken_for { partners.push(offer) }
  }

  partners
}

// Returns the motions, other than `stay`, that carry a stroke onto itself.
fn motions_in_place(pool: Pool, symmetry: Symmetry, stroke: Int) -> List<Motion> {
  outline = pool.outlines[stroke]
  fitting = symmetry.kind.motions()[1..]
    .filter(motion => outline.mismatch(outline, symmetry.transform(motion)) < 1.0)
  if distance(outline.middle, symmetry.center) < 0.5 * outline.size + 6.0 { return fitting }

  // Away from the center, a stroke can lie on only one mirror line.
  flip = fitting
    .filter(motion => motion.is_flipped)
    .min_by(motion => outline.mismatch(outline, symmetry.transform(motion)).ordered_bits())
  [flip else return []]
}

// Links each two members, by way of one of the family's own motions.
fn links_among(kind: Kind, members: [Member], own: Motion) -> List<Link> {
  var links = List<Link>()
  for i, from in members {
    for to in members[(if own == stay { i + 1 } else { i })..] {
      motion = kind.chain(kind.chain(kind.undoing(from.motion), own), to.motion)
      links.push(Link { from: from.stroke, to: to.stroke, motion })
    }
  }

  links
}

pub fn Family.links(self, kind: Kind) -> List<Link> {
  ([stay] + @own_motions).flat_map(own => links_among(kind, @members, own))
}

// Returns the root mean square of the links' mismatches.
fn spread(pool: Pool, symmetry: Symmetry, links: [Link]) -> F64 {
  squares = links.sum(link => {
    pool.outlines[link.from].mismatch(
      pool.outlines[link.to],
      symmetry.transform(link.motion),
      limit: 2.0,
    ).powi(2)
  })

  (squares / F64(links.size)).sqrt()
}

// Returns the share of the family's places that have a stroke, such as four sixths of a flower.
pub fn Family.fullness(self, kind: Kind) -> F64 {
  min(F64(@members.size * (1 + @own_motions.size)) / F64(kind.motions().size), 1.0)
}

// Returns a motion that carries the first stroke to each place where the family has none.
pub fn Family.empty_places(self, kind: Kind) -> List<Motion> {
  var taken = @members.map(member => member.motion), empty = List<Motion>()
  in_place = [stay] + @own_motions
  for motion in kind.motions() {
    if in_place.any(own => taken.has(kind.chain(own, motion))) { continue }
    taken.push(motion)
    empty.push(motion)
  }

  empty
}

pub fn Family.strokes(self) -> List<Int> { @members.map(member => member.stroke) }
pub fn Family.has(self, stroke: Int) -> Bool { @members.any(member => member.stroke == stroke) }
