// A person's work, and every way that it can change. Other files can't write its fields, or make
// one from a drawing of their own, so they can't slip a ghost or an evened stroke into it.
import json { Json }
import ./completions { Completion, is_added, record, strokes_to_search }
import ./curve { Point }
import ./drawing { Drawing, Paper, Points, Stroke, StrokeId, Style }
import ./examples { Example }
import ./ghosts { Ghost }
import ./grouping { Group, Grouping }
import ./objects {
  OwnObject, changes_only, is_owned, loses_only, share_no_stroke, strokes_left, without_strokes,
}
import ./reading { Reading, interpret, read_object }
import ./symmetry { Symmetry }
import ./tracing { may_trace, traced_ghost }
import ./wishes {
  Choice, Wish, candidate_for, has_chosen_symmetry, is_left_as_drawn, keep_press, keeps_choices,
  let_move, was_chosen_alone,
}

pub type Work {
  pub readonly drawing: Drawing,
  pub readonly wishes: List<Wish> = [],
  pub readonly completions: List<Completion> = [],
  pub readonly objects: List<OwnObject> = [],
}
  // A stroke is in at most one of the person's objects, and each of those has strokes on the sheet.
  // allow(slow-guard): a browser's storage has room for only a few thousand strokes.
  claim share_no_stroke(@objects)
  // allow(slow-guard): as above.
  claim every object in @objects {
    object.strokes.size > 0
      and (every id in object.strokes {
        any stroke in @drawing.strokes { stroke.id == id }
      })
  }
  // No other method adds a stroke or alters one, including any that's added later.
  claim every method except [draw, accept, accept_all] {
    every stroke in @drawing.strokes {
      any earlier in old @drawing.strokes { identical(stroke, earlier) }
    }
  }
  // Only a press on one of the search's cards takes back a symmetry that was chosen there.
  claim every pub method except [wish] { keeps_choices(old @wishes, @wishes) }
  // Choosing on the search's cards leaves every object as it was.
  claim every pub method except [
    draw,
    erase,
    accept,
    accept_all,
    make_object,
    change_strokes,
    name_symmetry,
    move_guide,
    set_left_as_drawn,
  ] { identical(@objects, old @objects) }

pub Work is Json

pub fn Work.blank(paper: Paper) -> Work {
  claim result.drawing.strokes.is_empty() and result.wishes.is_empty()

  Work { drawing: Drawing(paper) }
}

pub fn Work.from_example(example: Example, paper: Paper) -> Work {
  Work { drawing: example.draw(paper) }
}

// Whether it's anything other than a blank sheet or an example, which can be had again.
pub fn Work.has_own_strokes(self) -> Bool {
  not @drawing.strokes.is_empty()
    and Example.all.all(example => example.draw(@drawing.paper).strokes != @drawing.strokes)
}

pub fn Work.interpret(self) -> Reading {
  spec found = interpret(@left_to_search(), wishes: @wishes, completions: @completions)

  // An object's group comes from that object and its own strokes, and from nothing else.
  claim every object in @objects {
    any group in result.grouping.groups {
      identical(group, read_object(object, object.strokes_among(@drawing.strokes)))
    }
  }

  // Any other group was found without those strokes.
  claim every group in result.grouping.groups {
    group.own is not none or (any other in found.grouping.groups { identical(group, other) })
  }

  claim if @objects.is_empty() {
    identical(@left_to_search().strokes, @drawing.strokes) and identical(result, found)
  }

  interpret(@left_to_search(), wishes: @wishes, completions: @completions)
    .with_objects(@drawing, @objects)
}

fn Work.left_to_search(self) -> Drawing {
  claim identical(result.strokes, strokes_left(@drawing.strokes, @objects))
  claim identical(
    strokes_to_search(result.strokes, @completions),
    searched(@drawing.strokes, @objects, @completions),
  )

  var rest = copy @drawing
  rest.erase(@objects.flat_map(object => object.strokes))
  prove identical(rest.strokes, strokes_left(@drawing.strokes, @objects))
  proof filters_in_turn(@drawing.strokes, @objects, @completions)
  rest
}

// `shown` is what the sheet shows as the pen lifts. The stroke joins an object if it traces one of
// that object's ghosts there.
pub fn Work.draw(edit self, style: Style, points: Points, shown: Reading = Reading {}) {
  spec before = old @drawing.strokes
  claim @drawing.strokes.size == before.size + 1
    and identical(@drawing.strokes[..before.size], before)
    and @drawing.strokes[before.size].style == style
    and identical(@drawing.strokes[before.size].points, points)

  // An object is just as it was, unless it has gained this stroke by the trace of a shown ghost.
  spec drawn = Stroke { id: old @drawing.next_id, style, points }
  claim gains_only(old @objects, @objects, drawn.id)
  claim every i, object in old @objects {
    identical(@objects[i], object)
      or (identical(@objects[i], OwnObject { ..object, strokes: @objects[i].strokes })
        and @objects[i].strokes == object.strokes + [drawn.id]
        and (any ghost in shown.ghosts { may_trace(drawn, ghost, object, before) }))
  }

  // A stroke that's found to trace a ghost does join the object that has its model.
  claim if traced_ghost(drawn, before, old @objects, shown) is some(ghost) {
    any object in @objects {
      object.strokes.has(ghost.source.id) and object.strokes.has(drawn.id)
    }
  }

  stroke = Stroke { id: @drawing.next_id, style, points }
  if traced_ghost(stroke, @drawing.strokes, @objects, shown) is some(ghost)
      and @objects.find_where(object => object.strokes.has(ghost.source.id)) is some(at) {
    @objects[at].strokes.push(stroke.id)
  }

  // A figure that's been drawn on, or erased from, is searched afresh with all of its strokes.
  @completions.retain(completion => not completion.is_drawn_on(@drawing.strokes, points))
  @drawing.add(style, points)
}

pub fn Work.erase(edit self, ids: [StrokeId]) {
  claim identical(@drawing.strokes, (old @drawing.strokes).filter(stroke => not ids.has(stroke.id)))
  claim loses_only(old @objects, @objects, ids)

  @take_out(ids)
  @drawing.erase(ids)
}

// Takes these strokes out of whatever objects they were in, and has their figures searched afresh.
fn Work.take_out(edit self, ids: [StrokeId]) {
  @completions.retain(completion => not completion.founders.any(id => ids.has(id)))
  @objects = without_strokes(@objects, ids)
}

pub fn Work.accept(edit self, ghost: Ghost) {
  claim adds_only([ghost], old @drawing, @drawing)
  claim @drawing.strokes.size
    == (old @drawing).strokes.size + (if ghost.is_wanted_by(old @drawing) { 1 } else { 0 })
  claim gains_only(old @objects, @objects, old @drawing.next_id)
  claim every i, object in old @objects {
    @objects[i].strokes.has(old @drawing.next_id)
      == (ghost.is_wanted_by(old @drawing) and object.strokes.has(ghost.source.id))
  }

  claim if has_chosen_symmetry(old @wishes, ghost.founders) { @is_searched_like(old self) }

  add_ghost(edit @drawing, edit @completions, edit @objects, @wishes, ghost)
}

pub fn Work.accept_all(edit self, ghosts: [Ghost]) {
  claim adds_only(ghosts, old @drawing, @drawing)
  claim gains_only(old @objects, @objects, old @drawing.next_id)
  claim if (every ghost in ghosts { has_chosen_symmetry(old @wishes, ghost.founders) }) {
    @is_searched_like(old self)
  }

  for ghost in ghosts {
    invariant @drawing.next_id >= old @drawing.next_id

    add_ghost(edit @drawing, edit @completions, edit @objects, @wishes, ghost)
  }
}

// If a symmetry was chosen for the ghost's figure, its stroke is kept out of the search.
fn add_ghost(
  edit drawing: Drawing,
  edit completions: List<Completion>,
  edit objects: List<OwnObject>,
  wishes: [Wish],
  ghost: Ghost,
) {
  claim gains_only(old objects, objects, old drawing.next_id)

  spec before = searched(old drawing.strokes, old objects, old completions)
  claim if has_chosen_symmetry(wishes, ghost.founders) {
    identical(searched(drawing.strokes, objects, completions), before)
  }

  if not ghost.is_wanted_by(drawing) { return }
  if objects.find_where(object => object.strokes.has(ghost.source.id)) is some(at) {
    objects[at].strokes.push(drawing.next_id)
  } else if has_chosen_symmetry(wishes, ghost.founders) {
    record(edit completions, ghost.founders, drawing.next_id)
  }

  proof searches_the_same(drawing.strokes, (old objects, old completions), (objects, completions))
  ghost.accept(edit drawing)
}

// Whether the search is given just the same strokes and wishes, and so finds the same symmetries.
spec fn Work.is_searched_like(self, before: Work) -> Bool {
  identical(@wishes, before.wishes)
    and identical(
      searched(@drawing.strokes, @objects, @completions),
      searched(before.drawing.strokes, before.objects, before.completions),
    )
}

spec fn searched(strokes: [Stroke], objects: [OwnObject], completions: [Completion]) -> [Stroke] {
  strokes.filter(
    stroke => not is_owned(objects, stroke.id) and not is_added(completions, stroke.id)
  )
}

proof fn filters_in_turn(strokes: [Stroke], objects: [OwnObject], completions: [Completion]) {
  claim identical(
    strokes_left(strokes, objects).filter(stroke => not is_added(completions, stroke.id)),
    searched(strokes, objects, completions),
  )

  if strokes.size > 0 {
    filters_in_turn(strokes[..strokes.size - 1], objects, completions)
  }
}

proof fn searches_the_same(
  strokes: [Stroke],
  before: ([OwnObject], [Completion]),
  after: ([OwnObject], [Completion]),
) {
  require every stroke in strokes {
    is_owned(before.0, stroke.id) == is_owned(after.0, stroke.id)
      and is_added(before.1, stroke.id) == is_added(after.1, stroke.id)
  }

  claim identical(searched(strokes, before.0, before.1), searched(strokes, after.0, after.1))

  if strokes.size > 0 {
    searches_the_same(strokes[..strokes.size - 1], before, after)
  }
}

// The strokes that were there are untouched, and each new one is one of these ghosts.
spec fn adds_only(ghosts: [Ghost], before: Drawing, after: Drawing) -> Bool {
  kept = before.strokes.size
  kept <= after.strokes.size <= kept + ghosts.size
    and identical(after.strokes[..kept], before.strokes)
    and (every i in kept..after.strokes.size {
      any ghost in ghosts {
        identical(after.strokes[i].points, ghost.points)
          and after.strokes[i].style == ghost.source.style
      }
    })
}

// Every object has the symmetry and the strokes that it had, and any others are new.
spec fn gains_only(before: [OwnObject], after: [OwnObject], first_new: StrokeId) -> Bool {
  after.size == before.size
    and (every i, object in before {
      identical(after[i].symmetry, object.symmetry)
        and after[i].is_left_as_drawn == object.is_left_as_drawn
        and (every id in object.strokes { after[i].strokes.has(id) })
        and (every id in after[i].strokes { object.strokes.has(id) or id >= first_new })
    })
}

// Presses a button on the group's card. `shown` has all of the cards at that moment.
pub fn Work.wish(edit self, group: Group, choice: Choice, shown: Grouping) {
  claim identical(@drawing, old @drawing)

  // Pressing a symmetry ends "Leave as drawn" for the card's strokes, and for the symmetry's own.
  claim if candidate_for(group, choice) is some(candidate)
      and (any move in group.moves { @drawing.strokes.has(move.stroke) }) {
    (every move in group.moves {
      not (@drawing.strokes.has(move.stroke) and is_left_as_drawn(@wishes, move.stroke.id))
    })
      and (every stroke in @drawing.strokes {
        not (candidate.strokes.has(stroke.id) and is_left_as_drawn(@wishes, stroke.id))
      })
  }

  keep_press(edit @wishes, @drawing.strokes, group, choice, shown)
}

pub fn Work.make_object(edit self, picked: [Stroke], symmetry: Symmetry) {
  spec ids = (old self).ids_of(picked)
  claim loses_only(old @objects, @objects, ids)
  claim ids.is_empty()
    or (any made in @objects {
      made.strokes == ids and identical(made.symmetry, symmetry) and not made.is_left_as_drawn
    })

  // It's a choice for these strokes, and for no others.
  claim every id: StrokeId {
    is_left_as_drawn(@wishes, id) == (is_left_as_drawn(old @wishes, id) and not ids.has(id))
  }

  claim every id: StrokeId {
    if was_chosen_alone(@wishes, id) { was_chosen_alone(old @wishes, id) }
  }

  @add_object(OwnObject { strokes: @ids_of(picked), symmetry })
}

// With nothing picked, this releases the object.
pub fn Work.change_strokes(edit self, object: OwnObject, picked: [Stroke]) {
  spec given = (old self).ids_of(picked)
  spec is_there = any it in old @objects { it.strokes == object.strokes }
  claim is_there or identical(self, old self)
  claim every other in old @objects {
    if is_there and other.strokes != object.strokes { loses_only([other], @objects, given) }
  }

  claim every changed in old @objects {
    if changed.strokes == object.strokes and not given.is_empty() {
      any after in @objects {
        after.strokes == given and identical(after.symmetry, changed.symmetry)
      }
    }
  }

  (at, ids) = (@position_of(object) else return, @ids_of(picked))
  if ids == object.strokes { return }

  before = @objects.remove(at)
  @add_object(OwnObject { ..before, strokes: ids })

  // A stroke that's left as drawn stays so until a symmetry is chosen for it.
  let_go = before.strokes.filter(id => not ids.has(id))
  if before.is_left_as_drawn and not let_go.is_empty() {
    @wishes.push(Wish { strokes: let_go, choice: :as_drawn })
  }
}

fn Work.add_object(edit self, take object: OwnObject) {
  proved require every id in object.strokes {
    any stroke in @drawing.strokes { stroke.id == id }
  }

  claim loses_only(old @objects, @objects, object.strokes)
  claim keeps_choices(old @wishes, @wishes)

  if object.strokes.is_empty() { return }
  @take_out(object.strokes)
  let_move(edit @wishes, object.strokes)
  @objects.push(object)
}

// `fitted` has the kind that was named, in the place that suits it best.
pub fn Work.name_symmetry(edit self, object: OwnObject, fitted: Symmetry) {
  claim changes_only(old @objects, @objects, object.strokes)
  claim every i, before in old @objects {
    if before.strokes == object.strokes {
      @objects[i].symmetry.kind == fitted.kind
        and (not before.is_guide_moved
          or identical(@objects[i].symmetry, Symmetry { ..before.symmetry, kind: fitted.kind }))
    }
  }

  edit named = @objects[@position_of(object) else return]
  if named.is_guide_moved { named.symmetry.kind = fitted.kind } else { named.symmetry = fitted }
  named.is_left_as_drawn = false
}

pub fn Work.move_guide(edit self, object: OwnObject, center: Point, tilt: F64) {
  claim changes_only(old @objects, @objects, object.strokes)
  claim every i, before in old @objects { @objects[i].symmetry.kind == before.symmetry.kind }

  at = @position_of(object) else return
  @objects[at] = @objects[at].with_guide_moved(center, tilt)
}

pub fn Work.set_left_as_drawn(edit self, object: OwnObject, is_left_as_drawn: Bool) {
  claim changes_only(old @objects, @objects, object.strokes)
  claim every i, before in old @objects { identical(@objects[i].symmetry, before.symmetry) }

  @objects[@position_of(object) else return].is_left_as_drawn = is_left_as_drawn
}

// Another tab may have changed the object since it was shown, and then there's none.
fn Work.position_of(self, object: OwnObject) -> Int? {
  @objects.find_where(it => it.strokes == object.strokes)
}

// Whole strokes are compared, since the same ids may have named others in an earlier drawing.
fn Work.ids_of(self, picked: [Stroke]) -> List<StrokeId> {
  @drawing.strokes.filter(stroke => picked.has(stroke)).map(stroke => stroke.id)
}
