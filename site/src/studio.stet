// The work in hand, which the browser keeps between visits, and its history.
import storage
import extra/undo { History }
import widgets/dialog
import widgets/toasts
import ./drawing { Paper, Points, StrokeId, Style }
import ./examples { Example }
import ./ghosts { Ghost }
import ./grouping { Group }
import ./wishes { Choice }
import ./work { Work }

var first_work = Work.from_example(:garden, fitting_paper())
var history = History<Work>.new(max_steps: 200)

// Undo mustn't erase what was drawn in another tab.
live saved = storage.slot("work", @first_work, on.outside_change: @history.clear())

pub live in_hand = @saved.value
pub live current = @saved.value.drawing
pub live can_undo = @history.can_undo()
pub live can_redo = @history.can_redo()

// The notice goes when this task stops. If storage is full, a change leaves the unread text in
// place, so it's the history that tells whether the sheet has been changed.
task report_unread_work {
  run while @saved.is_unreadable and not @can_undo and not @can_redo

  _ = await toasts.show_with_button(
    "Your saved drawing couldn't be read, so this is the example.",
    "OK",
    kind: :warning,
    duration: 0s,
  )
}

// Makes one step of the history, unless nothing changes.
fn change(make_change: pure fn(edit Work)) {
  before = copy @saved.value
  @saved.change(make_change)
  if @saved.value != before { @history.record(before) }
}

pub fn add_stroke(style: Style, points: Points) { change(work => work.draw(style, points)) }

pub fn erase(ids: [StrokeId]) { change(work => work.erase(ids)) }

pub fn accept(ghost: Ghost) { change(work => work.accept(ghost)) }

pub fn accept_all(ghosts: [Ghost]) { change(work => work.accept_all(ghosts)) }

pub fn wish(group: Group, choice: Choice) { change(work => work.wish(group, choice)) }

pub fn start_sheet() { ask_to_replace(Work.blank(fitting_paper())) }

pub fn open_example(example: Example) {
  ask_to_replace(Work.from_example(example, fitting_paper()))
}

action ask_to_replace(fresh: Work) {
  skip if running

  may_replace = not @saved.value.has_own_strokes()
    or await dialog.confirm(
      "Replace your drawing?",
      detail: "Undo can bring it back, but only until you close or reload this page.",
      accept: "Replace it",
      decline: "Keep it",
      is_destructive: true,
    )
  if may_replace { replace_with(fresh) }
}

fn replace_with(fresh: Work) { change(work => work = fresh) }

fn fitting_paper() -> Paper {
  (width, height) = Window.size()
  if width < height { :tall } else { :wide }
}

pub fn undo() {
  var work = copy @saved.value
  if @history.undo(edit work) { @saved.set(work) }
}

pub fn redo() {
  var work = copy @saved.value
  if @history.redo(edit work) { @saved.set(work) }
}
