// Works out which partners are missing. A ghost is only an offer, and isn't part of the drawing.
import ./curve { Point, direction, distance, distance_to, encloses, farthest, point, resample }
import ./drawing { Drawing, Paper, Points, Stroke, StrokeId }
import ./grouping { Group, Grouping, Move }
import ./outline { Outline }
import ./symmetry { Motion, Symmetry, mirror }

// The missing partner of `source`, in the group at position `group`. `founders` are that group's,
// and `plus` is where the ghost's plus sign goes.
pub data Ghost { source: Stroke, points: Points, group: Int, founders: List<StrokeId>, plus: Point }

// `places` are the motions that may lead to a missing partner.
data Model { source: Stroke, points: Points, group: Int, places: List<Motion> }

// A place is filled if a ghost there would be within this mismatch of a stroke. An ungrouped stroke
// fills more room, since it may be a poor try at the very partner that seems to be missing.
data Occupant { stroke: StrokeId, outline: Outline, room: F64 }

// One of an object's strokes, where it is once it's evened.
data OwnStroke { family: Int, occupant: Occupant }

pub const plus_radius = 12.0

pub const partner_room = 0.8
pub const stranger_room = 1.7

pub fn find_ghosts(drawing: Drawing, grouping: Grouping) -> List<Ghost> {
  var occupants = occupants_of(drawing.strokes, grouping), ghosts = List<Ghost>()
  for model in models(drawing, grouping) {
    symmetry = grouping.groups[model.group].symmetry
    founders = grouping.groups[model.group].founders()
    offer(edit ghosts, edit occupants, model, symmetry, founders, drawing.paper)
  }

  ghosts
}

// Returns the ghosts that the search `found` without the person's objects, and then theirs.
pub fn with_own_ghosts(found: [Ghost], drawing: Drawing, grouping: Grouping) -> List<Ghost> {
  everyone = occupants_of(drawing.strokes, grouping)
  var ghosts = clear_of_objects(found, everyone, grouping)
  for index, group in grouping.groups {
    if group.own is none or group.is_left_as_drawn { continue }
    offer_for_object(edit ghosts, everyone, group, index, drawing.paper)
  }

  ghosts
}

// Leaves out those of the search's ghosts that copy an object's stroke, or would lie on one.
fn clear_of_objects(found: [Ghost], everyone: [Occupant], grouping: Grouping) -> List<Ghost> {
  owned = grouping.groups.filter(group => group.own is not none).flat_map(group => group.ids())
  in_objects = everyone.filter(it => owned.has(it.stroke))
  found.filter(ghost => {
    outline = Outline(ghost.points)
    not owned.has(ghost.source.id) and not in_objects.any(it => it.is_under(outline))
  })
}

// Adds the ghosts of the object whose group is at position `index`.
fn offer_for_object(
  edit ghosts: List<Ghost>,
  everyone: [Occupant],
  group: Group,
  index: Int,
  paper: Paper,
) {
  founders = group.founders()
  outsiders = everyone.filter(it => not founders.has(it.stroke))
  members = group.moves.map(move => OwnStroke {
    family: move.family,
    occupant: Occupant { stroke: move.stroke.id, outline: Outline(move.to), room: stranger_room },
  })

  for leader in leaders(group) {
    if leader.stroke.is_too_long() { continue }
    var occupants = outsiders + in_the_way(members, leader)
    model = model_of(leader, group, index)
    offer(edit ghosts, edit occupants, model, group.symmetry, founders, paper)
  }
}

// Returns those of an object's strokes that may fill this one's places. A family that lies along it
// doesn't, or else one of two close whiskers would go without a ghost.
fn in_the_way(members: [OwnStroke], leader: Move) -> List<Occupant> {
  outline = Outline(leader.to)
  alongside = members.filter(it => it.occupant.is_under(outline)).map(it => it.family)
  partners = members
    .filter(it => it.family == leader.family)
    .map(it => Occupant { ..it.occupant, room: partner_room })
  strangers = members
    .filter(it => it.family != leader.family and not alongside.has(it.family))
    .map(it => it.occupant)
  partners + strangers
}

fn Occupant.is_under(self, line: Outline) -> Bool { line.lies_on(@outline, @room) }

fn occupants_of(strokes: [Stroke], grouping: Grouping) -> List<Occupant> {
  grouping.picture(strokes, 100).map(stroke => Occupant {
    stroke: stroke.id,
    outline: Outline(stroke.points),
    room: if is_loose(stroke, grouping) { stranger_room } else { partner_room },
  })
}

// Adds a ghost at each of the model's empty places on the paper.
fn offer(
  edit ghosts: List<Ghost>,
  edit occupants: List<Occupant>,
  model: Model,
  symmetry: Symmetry,
  founders: [StrokeId],
  paper: Paper,
) {
  for motion in model.places {
    points: Points =
      symmetry.carry(motion, model.points).map(p => point(p.x.round_to(1), p.y.round_to(1)))
    outline = Outline(points)
    if not paper.has(outline.middle) or occupants.any(it => it.is_under(outline)) { continue }

    plus = free_place_for_plus(points, outline, ghosts)
    ghosts.push(Ghost { source: model.source, points, group: model.group, founders, plus })
    occupants.push(Occupant { stroke: model.source.id, outline, room: partner_room })
  }
}

// A plus sign goes inside a ring or halfway along a line, unless another is already there.
fn free_place_for_plus(points: Points, outline: Outline, others: [Ghost]) -> Point {
  along = resample(points, 9)
  places = [if outline.is_ring { outline.middle } else { along[4] }, along[2], along[6], along[0]]
  places[
    places.find_where(
      place => others.all(other => distance(other.plus, place) >= 2.2 * plus_radius)
    ) else 0
  ]
}

// Returns what the ghosts are copied from: each family's shared shape, and each stroke that's part
// of a figure but has no partner, which lends its shape and stays as it is.
fn models(drawing: Drawing, grouping: Grouping) -> List<Model> {
  var found = List<Model>()
  for index, group in grouping.groups {
    if group.is_left_as_drawn { continue }
    found += leaders(group).map(move => model_of(move, group, index))
  }

  for stroke in drawing.strokes {
    if not is_loose(stroke, grouping) or stroke.is_too_long() { continue }
    index = grouping.groups.find_where(
      group => not group.is_left_as_drawn and is_part_of(stroke, group)
    ) else continue
    places = other_places(grouping.groups[index])
    found.push(Model { source: stroke, points: stroke.points, group: index, places })
  }

  found
}

// A family knows which of its places are empty. That can't be judged by its shape, which looks
// unlike its partners if they were left as drawn.
fn model_of(leader: Move, group: Group, index: Int) -> Model {
  places = if leader.has_partner {
    copy group.empty_places[leader.family]
  } else {
    other_places(group)
  }

  Model { source: leader.stroke, points: leader.to, group: index, places }
}

fn other_places(group: Group) -> List<Motion> { group.symmetry.kind.motions()[1..] }

// Returns the first move of each family.
fn leaders(group: Group) -> List<Move> {
  var firsts = List<Move>()
  for move in group.moves {
    if firsts.last()?.family != move.family { firsts.push(move) }
  }

  firsts
}

// A heart on one wing has a symmetry of its own on offer, but it still lacks a partner on the
// other.
fn is_loose(stroke: Stroke, grouping: Grouping) -> Bool {
  not grouping.groups.any(
    group => group.moves.any(move => move.stroke.id == stroke.id and move.has_partner)
      and (group.moves.size > 1 or not group.is_left_as_drawn)
  )
}

// A spot on a wing is part of the butterfly, but a stem isn't part of the flower's pattern.
fn is_part_of(stroke: Stroke, group: Group) -> Bool {
  center = group.symmetry.center
  radius = farthest(group.moves.flat_map(move => move.to), center)
  outline = Outline(stroke.points)
  if group.symmetry.kind != mirror {
    return farthest(stroke.points, center) <= 1.2 * radius
      and distance(outline.middle, center) > outline.size
  }

  outline.extent() <= 1.6 * radius
    and keeps_to_one_side(stroke.points, group.symmetry)
    and group.moves.any(move => outline.gap(Outline(move.to)) <= 10.0 + 0.1 * radius)
}

fn keeps_to_one_side(points: [Point], symmetry: Symmetry) -> Bool {
  sides = points.map(p => direction(symmetry.tilt).cross(p - symmetry.center))
  (left, right) = (sides.max() else 0.0, -(sides.min() else 0.0))
  min(left, right) < 0.2 * max(left, right)
}

// The search runs behind the drawing, so a ghost may have been accepted or orphaned since.
pub fn Ghost.is_wanted_by(self, drawing: Drawing) -> Bool {
  spec has_model = any stroke in drawing.strokes { stroke == @source }
  claim result == (has_model and (every stroke in drawing.strokes { stroke.points != @points }))

  drawing.strokes.has(@source) and not drawing.strokes.any(stroke => stroke.points == @points)
}

// Adds this ghost's stroke and nothing else, and never adds it twice.
pub fn Ghost.accept(self, edit drawing: Drawing) {
  spec before = old drawing.strokes
  claim if @is_wanted_by(old drawing) {
    drawing.strokes.size == before.size + 1
      and identical(drawing.strokes[..before.size], before)
      and identical(drawing.strokes[before.size].points, @points)
      and drawing.strokes[before.size].style == @source.style
  } else {
    identical(drawing, old drawing)
  }

  if @is_wanted_by(drawing) { drawing.add(@source.style, @points) }
}

// Returns the ghost that a tap here is meant for. That's the nearest whose plus sign is under it
// or within `reach`, or else the nearest whose line is, or else one that's a ring around the place.
pub fn ghost_at(ghosts: [Ghost], place: Point, reach: F64) -> Ghost? {
  index = nearest(ghosts.map(ghost => distance(ghost.plus, place)), max(reach, plus_radius))
    else nearest(ghosts.map(ghost => distance_to(ghost.points, place)), reach)
    else try ghosts.find_where(
      ghost => encloses(ghost.points, place) and Outline(ghost.points).is_ring
    )
  copy ghosts[index]
}

fn nearest(distances: [F64], reach: F64) -> Int? {
  least = try distances.min()
  if least <= reach { distances.find(least) } else { none }
}
