// All that the page makes of a drawing.
import ./completions { Completion, complete, is_added, strokes_to_search }
import ./drawing { Drawing, Stroke }
import ./family { strokes_in }
import ./findings { Finding, are_separate }
import ./ghosts { Ghost, find_ghosts, with_own_ghosts }
import ./grouping { Candidate, Group, Grouping, Move, are_apart }
import ./guess { Guess, pair_up }
import ./objects { OwnObject, is_owned, share_no_stroke }
import ./pool { Pool }
import ./search { is_warranted, search }
import ./shape { shared_shape }
import ./wishes { Wish, is_left_as_drawn, should_leave_as_drawn, was_chosen_alone }

pub data Reading { grouping: Grouping = Grouping(), ghosts: List<Ghost> = [] }

pub fn interpret(drawing: Drawing, wishes: [Wish] = [], completions: [Completion] = []) -> Reading {
  // The search never uses a stroke twice, so no group is refused and the panic below can't happen.
  claim Grouping.add never returned false

  claim every group in result.grouping.groups { group.own is none }

  // A stroke that has no other in its group is evened only if that was chosen on its own card.
  claim every group in result.grouping.groups {
    group.is_left_as_drawn
      or group.moves.size >= 2
      or (group.moves.size == 1 and was_chosen_alone(wishes, group.moves[0].stroke.id))
  }

  // A stroke that's been left as drawn is in no group that moves, whatever else was chosen.
  claim every group in result.grouping.groups {
    every wish in wishes {
      if wish.choice == :as_drawn and not group.is_left_as_drawn {
        every move in group.moves { not wish.strokes.has(move.stroke.id) }
      }
    }
  }

  // Strokes that were added to a chosen figure have no say in which symmetries there are.
  claim every found in search(strokes_to_search(drawing.strokes, completions), wishes: wishes) {
    found.is_only_offered
      or (any group in result.grouping.groups { identical(group.symmetry, found.guess.symmetry) })
  }

  var grouping = Grouping()
  searched = strokes_to_search(drawing.strokes, completions)
  added = drawing.strokes.filter(stroke => is_added(completions, stroke.id))
  prove drawing.strokes.all_distinct(stroke => stroke.id)
  prove searched.all_distinct(stroke => stroke.id) and added.all_distinct(stroke => stroke.id)
  strokes = searched + added
  prove strokes.all_distinct(stroke => stroke.id)

  // In the order that they were drawn, the groups keep their places as the drawing grows.
  findings = complete(search(searched, wishes: wishes), strokes, completions)
    .sorted_by(it => it.guess.strokes.min() else 0)
  prove are_separate(findings)
  prove every found in findings { is_warranted(found, strokes, wishes) }

  for at, finding in findings {
    invariant grouping.groups.size == at
    invariant every group in grouping.groups { group.own is none }
    invariant every i in 0..at {
      identical(grouping.groups[i].symmetry, findings[i].guess.symmetry)
    }

    invariant every i in 0..at {
      grouping.groups[i].is_left_as_drawn
        == should_leave_as_drawn(findings[i], grouping.groups[i].moves, wishes)
    }

    invariant every i in 0..at {
      has_just(grouping.groups[i].moves, strokes, findings[i].guess.strokes)
    }

    if not grouping.add(group_of(strokes, finding, wishes)) {
      panic("the search used a stroke twice")
    }
  }

  Reading { grouping, ghosts: find_ghosts(drawing, grouping) }
}

// Returns this reading with a group for each of the person's objects. It may be an earlier reading
// of the sheet, and then it keeps the groups that are still right.
pub fn Reading.with_objects(self, drawing: Drawing, objects: [OwnObject]) -> Reading {
  spec is_fresh = every group in @grouping.groups { group.own is none }
  claim if share_no_stroke(objects) { Grouping.add never returned false }
  claim if is_fresh and objects.is_empty() { identical(result, self) }
  claim if is_fresh {
    every object in objects {
      any group in result.grouping.groups {
        identical(group, read_object(object, object.strokes_among(drawing.strokes)))
      }
    }
  }

  claim every group in result.grouping.groups {
    group.own is not none or (any found in @grouping.groups { identical(group, found) })
  }

  if objects.is_empty() and @grouping.groups.all(group => group.own is none) { return self }

  found = @grouping.groups.filter(
    group => group.own is none and not group.moves.any(move => is_owned(objects, move.stroke.id))
  )
  own = objects.map(object => @group_for(object, object.strokes_among(drawing.strokes)))

  // Each object's group has just its own strokes, so it's apart from the others and from `found`.
  prove every i, group in own {
    group.has_no_repeats()
      and (every move in group.moves { objects[i].strokes.has(move.stroke.id) })
  }

  prove if share_no_stroke(objects) { are_all_apart(found + own) }

  groups = (found + own).sorted_by(group => group.founders().min() else 0)
  var grouping = Grouping()
  for at, group in groups {
    invariant identical(grouping.groups, groups[..at])

    if not grouping.add(group) { panic("a stroke is in two objects") }
  }

  still_offered = @ghosts.filter_map(ghost => {
    group = try grouping.groups.find_where(it => it.own is none and it.founders() == ghost.founders)
    if @grouping.groups[ghost.group].own is none { Ghost { ..ghost, group } } else { none }
  })

  Reading { grouping, ghosts: with_own_ghosts(still_offered, drawing, grouping) }
}

spec fn are_all_apart(groups: [Group]) -> Bool {
  every i, ours in groups {
    every j, theirs in groups { i == j or are_apart(ours, theirs) }
  }
}

fn Reading.group_for(self, object: OwnObject, strokes: [Stroke]) -> Group {
  claim result.own is not none
  claim every move in result.moves {
    any stroke in strokes { stroke.id == move.stroke.id }
  }

  claim if strokes.all_distinct(stroke => stroke.id) { result.has_no_repeats() }
  claim if (every group in @grouping.groups { group.own is none }) {
    identical(result, read_object(object, strokes))
  }

  for group in @grouping.groups {
    if group.own == object and group.moves.all(move => strokes.has(move.stroke)) { return group }
  }

  read_object(object, strokes)
}

// It's given just the object's strokes, so nothing else on the sheet has a say in how they're
// evened.
pub fn read_object(object: OwnObject, strokes: [Stroke]) -> Group {
  claim identical(result.symmetry, object.symmetry)
    and result.is_left_as_drawn == object.is_left_as_drawn
  claim result.own is not none
  claim if strokes.all_distinct(stroke => stroke.id) { result.has_no_repeats() }

  // It has just these strokes, and one has a partner only if it's in a convincing family.
  claim every move in result.moves {
    any stroke in strokes { identical(move.stroke, stroke) }
  }

  claim every stroke in strokes {
    any move in result.moves { identical(move.stroke, stroke) }
  }

  claim every move in result.moves {
    not move.has_partner
      or ends_on_shared_shape(move, strokes, pair_up(Pool(strokes), object.symmetry))
  }

  guess = pair_up(Pool(strokes), object.symmetry)
  var moves = moves_of(strokes, guess)
  for at, stroke in strokes {
    invariant if strokes.all_distinct(it => it.id) {
      moves.all_distinct(move => move.stroke.id)
        and (every later in at..strokes.size {
          guess.strokes.has(later) or (every move in moves { move.stroke.id != strokes[later].id })
        })
    }

    if guess.strokes.has(at) { continue }

    // A stroke with no partner is a family by itself, for its ghosts and its color under a card's
    // lights. Its position, counted on from the real families, is a number that no other has.
    (family, points) = (guess.families.size + at, stroke.points)
    moves.push(Move { stroke, family, from: points, to: points, has_partner: false })
  }

  Group {
    symmetry: object.symmetry,
    moves,
    closeness: if guess.strokes.is_empty() { 0.0 } else { guess.closeness() },
    empty_places: guess.empty_places(),
    is_left_as_drawn: object.is_left_as_drawn,
    own: object,
  }
}

// Whether there's one move for each of these positions in the drawing, in order.
spec fn has_just(moves: [Move], strokes: [Stroke], positions: [Int]) -> Bool {
  moves.size == positions.size
    and (every i, position in positions {
      0 <= position < strokes.size and identical(moves[i].stroke, strokes[position])
    })
}

// Partners all head for the one shape that their family shares, each in its own place. If it has
// none, they all stay as they were drawn.
spec fn ends_on_shared_shape(move: Move, strokes: [Stroke], guess: Guess) -> Bool {
  family = guess.families.get(move.family) else return false
  any member in family.members {
    identical(strokes.get(member.stroke), some(move.stroke))
      and match shared_shape(strokes, guess.symmetry, family) {
        some(shape) => shape.is_goal_of(move, guess.symmetry, member.motion)
        none => identical(move.from, move.stroke.points) and identical(move.to, move.stroke.points)
      }
  }
}

fn group_of(strokes: [Stroke], finding: Finding, wishes: [Wish]) -> Group {
  claim has_just(result.moves, strokes, finding.guess.strokes)
  claim identical(result.symmetry, finding.guess.symmetry) and result.own is none
  claim result.is_left_as_drawn == should_leave_as_drawn(finding, result.moves, wishes)
  claim every move in result.moves { ends_on_shared_shape(move, strokes, finding.guess) }

  moves = moves_of(strokes, finding.guess)
  Group {
    symmetry: finding.guess.symmetry,
    moves,
    closeness: finding.guess.closeness(),
    candidates: finding.candidates.map(guess => Candidate {
      symmetry: guess.symmetry,
      strokes: guess.strokes.map(stroke => strokes[stroke].id),
    }),
    empty_places: finding.guess.empty_places(),
    is_left_as_drawn: should_leave_as_drawn(finding, moves, wishes),
    latecomers: finding.latecomers.map(stroke => strokes[stroke].id),
  }
}

// Returns a move for each of the guess's strokes. Its families are numbered in order.
fn moves_of(strokes: [Stroke], guess: Guess) -> List<Move> {
  claim has_just(result, strokes, guess.strokes)
  claim every move in result { ends_on_shared_shape(move, strokes, guess) }

  var moves = List<Move>()
  for number, family in guess.families {
    invariant every move in moves { ends_on_shared_shape(move, strokes, guess) }

    shape = shared_shape(strokes, guess.symmetry, family)
    for at, member in family.members {
      invariant has_just(
        moves,
        strokes,
        strokes_in(guess.families[..number]) + family.members[..at].map(it => it.stroke),
      )

      stroke = strokes[member.stroke]
      moves.push(match shape {
        some(goal) => goal.move_for(stroke, guess.symmetry, member.motion, number)
        none => Move { stroke, family: number, from: stroke.points, to: stroke.points }
      })
    }
  }

  moves
}
