// Which strokes are in which symmetry group, and where the slider puts them. The search only
// proposes groups, and the page's rules are kept here, whatever it proposes.

import ./curve { Point, point }
import ./drawing { Points, Stroke, StrokeId }
import ./objects { OwnObject }
import ./symmetry { Kind, Motion, Symmetry }

// How far the slider is from "as drawn" toward "even", in percent.
pub type Ease = Int where 0 <= it <= 100

// A stroke's way to the shape that it shares with its partners. `from` lies along the stroke, and
// each of its points heads for the matching one in `to`. Partners have the same `family`.
// A person's own object may have strokes with no partner, and those go nowhere.
pub data Move { stroke: Stroke, family: Int, from: Points, to: Points, has_partner: Bool = true }
  where from.size == to.size

// What one of a card's buttons stands for: a symmetry, and the strokes that bear it out.
pub data Candidate { symmetry: Symmetry, strokes: List<StrokeId> }

// `closeness` is from 0 to 1, where 1 means that the partners were drawn as perfect copies.
// `candidates` are the symmetries that these strokes could have, with the likeliest first.
// `empty_places` has, for each family, the motions that lead to its missing partners.
// A group that's left as drawn has a card, but the slider doesn't move it, and it has no ghosts.
// `latecomers` joined it when ghosts were added, and had no part in finding it.
// `own` is the person's object that it was read from, if it wasn't found by the search.
pub data Group {
  symmetry: Symmetry,
  moves: List<Move>,
  closeness: F64 = 1.0,
  candidates: List<Candidate> = [],
  empty_places: List<List<Motion>> = [],
  is_left_as_drawn: Bool = false,
  latecomers: List<StrokeId> = [],
  own: OwnObject? = none,
}

pub fn Group.has(self, id: StrokeId) -> Bool {
  claim result == (any move in @moves { move.stroke.id == id })

  @moves.any(move => move.stroke.id == id)
}

pub fn Group.ids(self) -> List<StrokeId> { @moves.map(move => move.stroke.id) }

pub fn Group.kinds(self) -> List<Kind> { @candidates.map(it => it.symmetry.kind) }

pub fn Group.partnered(self) -> List<StrokeId> {
  @moves.filter(move => move.has_partner).map(move => move.stroke.id)
}

pub fn Group.founders(self) -> List<StrokeId> { @ids().filter(id => not @latecomers.has(id)) }

pub spec fn Group.has_no_repeats(self) -> Bool { @moves.all_distinct(move => move.stroke.id) }

pub spec fn are_apart(a: Group, b: Group) -> Bool {
  every ours in a.moves {
    every theirs in b.moves { ours.stroke.id != theirs.stroke.id }
  }
}

pub type Grouping { pub readonly groups: List<Group> = [] }
  // A stroke belongs to at most one group.
  claim every later in 0..@groups.size {
    every earlier in 0..later { are_apart(@groups[earlier], @groups[later]) }
  }
  // And it's in that group only once.
  claim every group in @groups { group.has_no_repeats() }

pub fn Grouping.new() -> Grouping { Grouping {} }

pub fn Grouping.has(self, id: StrokeId) -> Bool {
  claim result == (any group in @groups { group.has(id) })

  @groups.any(group => group.has(id))
}

// Returns false, and adds nothing, if one of the group's strokes is already taken, or is in it
// twice.
pub fn Grouping.add(edit self, take group: Group) -> Bool {
  claim result
    == (group.has_no_repeats() and (every other in old @groups { are_apart(other, group) }))
  claim identical(@groups, if result { old @groups + [group] } else { old @groups })

  for at, move in group.moves {
    id = move.stroke.id
    if @has(id) or group.moves[..at].any(earlier => earlier.stroke.id == id) { return false }
  }

  @groups.push(group)
  true
}

// Returns the stroke as the page shows it and saves it.
pub fn Grouping.show(self, stroke: Stroke, ease: Ease) -> Stroke {
  // With the slider at zero, a stroke is exactly as it was made.
  claim if ease == 0 { identical(result, stroke) }

  // So is one that's in no group, or in one that's left as drawn, wherever the slider is.
  claim if (every group in @groups { group.is_left_as_drawn or not group.has(stroke.id) }) {
    identical(result, stroke)
  }

  // And so is one that has no partner in its group.
  claim every group in @groups {
    every move in group.moves {
      if move.stroke.id == stroke.id and not move.has_partner { identical(result, stroke) }
    }
  }

  // Any other goes the slider's share of its way, and at 100 it has arrived.
  claim every group in @groups {
    every move in group.moves {
      if ease > 0 and not group.is_left_as_drawn and move.has_partner and move.stroke == stroke {
        move.has_reached(result.points, ease)
      }
    }
  }

  claim result.id == stroke.id and result.style == stroke.style

  if ease == 0 { return stroke }
  for group in @groups {
    if group.is_left_as_drawn { continue }
    for move in group.moves {
      // The whole stroke is compared, since a grouping may be older than the drawing.
      if move.has_partner and move.stroke == stroke {
        return Stroke { ..stroke, points: move.points_at(ease) }
      }
    }
  }

  stroke
}

// Strokes that have just found a partner glide to where the slider has the others. `share` is how
// much of the way they've come.
pub data Arrival { newcomers: List<StrokeId> = [], share: F64 = 1.0 }

fn Arrival.ease_of(self, id: StrokeId, slider: Ease) -> Ease {
  // No stroke is ever ahead of the slider, and only one that's still arriving is behind it.
  claim result <= slider
  claim if @share == 1.0 or not @newcomers.has(id) { result == slider }

  if @share >= 1.0 or not @newcomers.has(id) { return slider }
  (F64(slider) * @share).to_int_clamped(0, slider)
}

// Returns the whole picture, for the sheet or for a file. It has the drawing's strokes and no
// others, so it never has a ghost.
pub fn Grouping.picture(
  self,
  strokes: [Stroke],
  ease: Ease,
  arrival: Arrival = Arrival {},
) -> List<Stroke> {
  claim result.size == strokes.size
  claim every i, stroke in strokes {
    identical(result[i], @show(stroke, arrival.ease_of(stroke.id, ease)))
  }

  claim if ease == 0 {
    every i in 0..strokes.size { identical(result[i], strokes[i]) }
  }

  strokes.map(stroke => @show(stroke, arrival.ease_of(stroke.id, ease)))
}

spec fn Move.has_reached(self, points: [Point], ease: Ease) -> Bool {
  if ease == 100 { return identical(points, @to) }
  points.size == @from.size
    and (every i, place in points {
      is_part_way(place.x, @from[i].x, @to[i].x, ease)
        and is_part_way(place.y, @from[i].y, @to[i].y, ease)
    })
}

// Rounding can only be bounded for numbers of a bounded size. The paper is at most 1200 across.
spec fn is_part_way(value: F64, from: F64, to: F64, percent: Ease) -> Bool {
  weighted = (from * (100.0 - F64(percent)) + to * F64(percent)) / 100.0
  not (from.abs() <= 1e6 and to.abs() <= 1e6) or (value - weighted).abs() <= 1e-6
}

fn part_way(from: F64, to: F64, ease: Ease) -> F64 {
  claim is_part_way(result, from, to, ease)

  // A point never goes behind its start, or past its goal.
  claim if from.abs() <= 1e6 and to.abs() <= 1e6 {
    min(from, to) - 1e-6 <= result <= max(from, to) + 1e-6
  }

  from + (to - from) * (F64(ease) / 100.0)
}

fn Move.points_at(self, ease: Ease) -> Points {
  claim @has_reached(result, ease)

  if ease == 100 { return @to }
  List.filled_by(
    @from.size,
    i => point(part_way(@from[i].x, @to[i].x, ease), part_way(@from[i].y, @to[i].y, ease)),
  )
}
