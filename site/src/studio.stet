// The work in hand, which the browser keeps between visits, and its history.
import storage
import worker
import extra/undo { History }
import widgets/dialog
import widgets/toasts
import ./curve { Point }
import ./drawing { Paper, Points, Stroke, StrokeId, Style }
import ./examples { Example }
import ./ghosts { Ghost }
import ./grouping { Group, Grouping }
import ./objects { OwnObject }
import ./placing { best_place, first_symmetry }
import ./reading { Reading }
import ./symmetry { Kind, Symmetry }
import ./wishes { Choice }
import ./work { Work }

// An object of more strokes than this has its symmetry placed in a worker, which takes a moment.
const most_placed_at_once = 12

var first_work = Work.from_example(:garden, fitting_paper())
var history = History<Work>.new(max_steps: 200)

// Undo mustn't erase what was drawn in another tab.
live saved = storage.slot("work", @first_work, on.outside_change: @history.clear())

pub live in_hand = @saved.value
pub live current = @saved.value.drawing
pub live is_placing = make_object.running or name_kind.running
pub live can_undo = @history.can_undo() or @is_placing
pub live can_redo = @history.can_redo()

// The notice goes when this task stops. If storage is full, a change leaves the unread text in
// place, so it's the history that tells whether the sheet has been changed.
task report_unread_work {
  run while @saved.is_unreadable and not @can_undo and not @can_redo

  _ = await toasts.show_with_button(
    "Your saved drawing couldn't be read, so this is the example.",
    "OK",
    kind: :warning,
    duration: 0s,
  )
}

// Makes one step of the history, unless nothing changes.
fn change(make_change: pure fn(edit Work)) {
  before = copy @saved.value
  @saved.change(make_change)
  if @saved.value != before { @history.record(before) }
}

pub fn add_stroke(style: Style, points: Points, shown: Reading) {
  change(work => work.draw(style, points, shown: shown))
}

pub fn erase(ids: [StrokeId]) { change(work => work.erase(ids)) }

pub fn accept(ghost: Ghost) { change(work => work.accept(ghost)) }

pub fn accept_all(ghosts: [Ghost]) { change(work => work.accept_all(ghosts)) }

pub fn wish(group: Group, choice: Choice, shown: Grouping) {
  change(work => work.wish(group, choice, shown))
}

pub action make_object(picked: List<Stroke>) {
  queue if running

  symmetry = await place_symmetry(picked.size, () => first_symmetry(picked))
  change(work => work.make_object(picked, symmetry))
}

pub action name_kind(object: OwnObject, kind: Kind) {
  queue if running

  strokes = object.strokes_among(@current.strokes)
  fitted = if object.is_guide_moved or strokes.is_empty() {
    Symmetry { ..object.symmetry, kind }
  } else {
    await place_symmetry(strokes.size, () => best_place(strokes, kind))
  }

  // An object is known by its strokes, and a traced one may have joined it during the wait.
  grown = copy @in_hand.objects.first_where(it => object.strokes.all(id => it.strokes.has(id)))
    else return
  change(work => work.name_symmetry(grown, fitted))
}

fn place_symmetry(stroke_count: Int, find: pure fn() -> Symmetry uses nothing) -> Symmetry {
  if stroke_count <= most_placed_at_once { return find() }
  found = await worker.run(find)
  found else find()
}

pub fn change_strokes(object: OwnObject, picked: [Stroke]) {
  change(work => work.change_strokes(object, picked))
}

pub fn move_guide(object: OwnObject, center: Point, tilt: F64) {
  change(work => work.move_guide(object, center, tilt))
}

pub fn set_left_as_drawn(object: OwnObject, is_left_as_drawn: Bool) {
  change(work => work.set_left_as_drawn(object, is_left_as_drawn))
}

pub fn start_sheet() { ask_to_replace(Work.blank(fitting_paper())) }

pub fn open_example(example: Example) {
  ask_to_replace(Work.from_example(example, fitting_paper()))
}

action ask_to_replace(fresh: Work) {
  skip if running

  may_replace = not @saved.value.has_own_strokes()
    or await dialog.confirm(
      "Replace your drawing?",
      detail: "Undo can bring it back, but only until you close or reload this page.",
      accept: "Replace it",
      decline: "Keep it",
      is_destructive: true,
    )
  if may_replace { replace_with(fresh) }
}

fn replace_with(fresh: Work) { change(work => work = fresh) }

fn fitting_paper() -> Paper {
  (width, height) = Window.size()
  if width < height { :tall } else { :wide }
}

// A change that's still being worked out is the latest one, so Undo just calls it off.
pub fn undo() {
  if @is_placing {
    make_object.stop()
    name_kind.stop()
    return
  }

  var work = copy @saved.value
  if @history.undo(edit work) { @saved.set(work) }
}

pub fn redo() {
  var work = copy @saved.value
  if @history.redo(edit work) { @saved.set(work) }
}
