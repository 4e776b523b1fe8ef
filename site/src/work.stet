// A person's work, and every way that it can change. Other files can't write its fields, or make
// one from a drawing of their own, so they can't slip a ghost or an evened stroke into it.
import json { Json }
import ./completions { Completion, record, searches_the_same, strokes_to_search }
import ./curve { Point }
import ./drawing { Drawing, Paper, Points, Stroke, StrokeId, Style }
import ./examples { Example }
import ./ghosts { Ghost }
import ./grouping { Group }
import ./objects { OwnObject, is_owned, share_no_stroke, without_strokes }
import ./reading { Reading, interpret }
import ./symmetry { Symmetry }
import ./wishes { Choice, Wish, has_chosen_symmetry, make_wish, wake }

pub type Work {
  pub readonly drawing: Drawing,
  pub readonly wishes: List<Wish> = [],
  pub readonly completions: List<Completion> = [],
  pub readonly objects: List<OwnObject> = [],
}
  // A stroke is in at most one of the person's objects, and each of those has strokes on the sheet.
  // allow(slow-guard): a browser's storage has room for only a few thousand strokes.
  claim share_no_stroke(@objects)
  // allow(slow-guard): as above.
  claim every object in @objects {
    object.strokes.size > 0
      and (every id in object.strokes {
        any stroke in @drawing.strokes { stroke.id == id }
      })
  }
  // No other method adds a stroke or alters one, including any that's added later.
  claim every method except [draw, accept, accept_all] {
    every stroke in @drawing.strokes {
      any earlier in old @drawing.strokes { identical(stroke, earlier) }
    }
  }

pub Work is Json

pub fn Work.blank(paper: Paper) -> Work {
  claim result.drawing.strokes.is_empty() and result.wishes.is_empty()

  Work { drawing: Drawing(paper) }
}

pub fn Work.from_example(example: Example, paper: Paper) -> Work {
  Work { drawing: example.draw(paper) }
}

// Whether it's anything other than a blank sheet or an example, which can be had again.
pub fn Work.has_own_strokes(self) -> Bool {
  not @drawing.strokes.is_empty()
    and Example.all.all(example => example.draw(@drawing.paper).strokes != @drawing.strokes)
}

pub fn Work.interpret(self) -> Reading {
  interpret(@left_to_search(), wishes: @wishes, completions: @completions)
    .with_objects(@drawing, @objects)
}

fn Work.left_to_search(self) -> Drawing {
  var rest = copy @drawing
  rest.erase(@objects.flat_map(object => object.strokes))
  rest
}

pub fn Work.draw(edit self, style: Style, points: Points) {
  spec before = old @drawing.strokes
  claim @drawing.strokes.size == before.size + 1
    and identical(@drawing.strokes[..before.size], before)
    and @drawing.strokes[before.size].style == style
    and identical(@drawing.strokes[before.size].points, points)

  // An object that's been drawn on, or erased from, is searched afresh with all of its strokes.
  @completions.retain(completion => not completion.is_drawn_on(@drawing.strokes, points))
  @drawing.add(style, points)
}

pub fn Work.erase(edit self, ids: [StrokeId]) {
  claim identical(@drawing.strokes, (old @drawing.strokes).filter(stroke => not ids.has(stroke.id)))

  @take_out(ids)
  @drawing.erase(ids)
}

// Takes these strokes out of whatever objects they were in.
fn Work.take_out(edit self, ids: [StrokeId]) {
  @completions.retain(completion => not completion.object.any(id => ids.has(id)))
  @objects = without_strokes(@objects, ids)
}

pub fn Work.accept(edit self, ghost: Ghost) {
  claim adds_only([ghost], old @drawing, @drawing)
  claim @drawing.strokes.size
    == (old @drawing).strokes.size + (if ghost.is_wanted_by(old @drawing) { 1 } else { 0 })
  claim if has_chosen_symmetry(old @wishes, ghost.object) { @is_searched_like(old self) }

  add_ghost(edit @drawing, edit @completions, edit @objects, @wishes, ghost)
}

pub fn Work.accept_all(edit self, ghosts: [Ghost]) {
  claim adds_only(ghosts, old @drawing, @drawing)
  claim if (every ghost in ghosts { has_chosen_symmetry(old @wishes, ghost.object) }) {
    @is_searched_like(old self)
  }

  for ghost in ghosts {
    add_ghost(edit @drawing, edit @completions, edit @objects, @wishes, ghost)
  }
}

// If a symmetry was chosen for the ghost's object, its stroke is kept out of the search.
fn add_ghost(
  edit drawing: Drawing,
  edit completions: List<Completion>,
  edit objects: List<OwnObject>,
  wishes: [Wish],
  ghost: Ghost,
) {
  spec searched = strokes_to_search(old drawing.strokes, old completions)
  claim if has_chosen_symmetry(wishes, ghost.object) {
    identical(strokes_to_search(drawing.strokes, completions), searched)
  }

  if not ghost.is_wanted_by(drawing) { return }
  if objects.find_where(object => object.strokes.has(ghost.source.id)) is some(at) {
    objects[at].strokes.push(drawing.next_id)
  } else if has_chosen_symmetry(wishes, ghost.object) {
    record(edit completions, ghost.object, drawing.next_id)
    proof searches_the_same(drawing.strokes, old completions, completions)
  }

  ghost.accept(edit drawing)
}

// Whether the search is given just the same strokes and wishes, and so finds the same symmetries.
spec fn Work.is_searched_like(self, before: Work) -> Bool {
  identical(@wishes, before.wishes)
    and identical(
      strokes_to_search(@drawing.strokes, @completions),
      strokes_to_search(before.drawing.strokes, before.completions),
    )
}

// The strokes that were there are untouched, and each new one is one of these ghosts.
spec fn adds_only(ghosts: [Ghost], before: Drawing, after: Drawing) -> Bool {
  kept = before.strokes.size
  kept <= after.strokes.size <= kept + ghosts.size
    and identical(after.strokes[..kept], before.strokes)
    and (every i in kept..after.strokes.size {
      any ghost in ghosts {
        identical(after.strokes[i].points, ghost.points)
          and after.strokes[i].style == ghost.source.style
      }
    })
}

// The group may have been found in an earlier drawing, where the same ids named other strokes.
pub fn Work.wish(edit self, group: Group, choice: Choice) {
  claim identical(@drawing, old @drawing)

  strokes =
    group.moves.filter(move => @drawing.strokes.has(move.stroke)).map(move => move.stroke.id)
  if not strokes.is_empty() {
    make_wish(edit @wishes, Wish {
      strokes: strokes.sorted(),
      choice,
      latecomers: group.latecomers,
    })
  }
}

pub fn Work.make_object(edit self, picked: [Stroke], symmetry: Symmetry) {
  @add_object(OwnObject { strokes: @ids_of(picked), symmetry })
}

// With nothing picked, this releases the object.
pub fn Work.change_strokes(edit self, object: OwnObject, picked: [Stroke]) {
  before = copy @objects[@position_of(object) else return]
  ids = @ids_of(picked)
  if ids == before.strokes { return }

  @take_out(before.strokes)
  @add_object(OwnObject { ..before, strokes: ids })

  // A stroke that's left as drawn stays so until a symmetry is chosen for it.
  let_go = before.strokes.filter(id => not ids.has(id))
  if before.is_resting and not let_go.is_empty() {
    @wishes.push(Wish { strokes: let_go, choice: :as_drawn })
  }
}

fn Work.add_object(edit self, take object: OwnObject) {
  if object.strokes.is_empty() { return }
  @take_out(object.strokes)
  wake(edit @wishes, object.strokes)
  @objects.push(object)
}

// `fitted` has the kind that was named, in the place that suits it best.
pub fn Work.name_symmetry(edit self, object: OwnObject, fitted: Symmetry) {
  edit named = @objects[@position_of(object) else return]
  if named.is_guide_moved { named.symmetry.kind = fitted.kind } else { named.symmetry = fitted }
  named.is_resting = false
}

pub fn Work.move_guide(edit self, object: OwnObject, center: Point, tilt: F64) {
  at = @position_of(object) else return
  @objects[at] = @objects[at].with_guide(center, tilt)
}

pub fn Work.set_resting(edit self, object: OwnObject, is_resting: Bool) {
  @objects[@position_of(object) else return].is_resting = is_resting
}

// Another tab may have changed the object since it was shown, and then there's none.
fn Work.position_of(self, object: OwnObject) -> Int? {
  @objects.find_where(it => it.strokes == object.strokes)
}

// Whole strokes are compared, since the same ids may have named others in an earlier drawing.
fn Work.ids_of(self, picked: [Stroke]) -> List<StrokeId> {
  @drawing.strokes.filter(stroke => picked.has(stroke)).map(stroke => stroke.id)
}
