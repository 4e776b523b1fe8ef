// The work in hand, which the browser keeps between visits, and its history.
import json { Json }
import storage
import extra/undo { History }
import ./drawing { Drawing, Paper, Points, StrokeId, Style }
import ./examples { Example }
import ./ghosts { Ghost }
import ./grouping { Group }
import ./wishes { Choice, Wish, make_wish }

data Work { drawing: Drawing, wishes: List<Wish> = [] }
Work is Json

var first_work = Work { drawing: Example.garden.draw(fitting_paper()) }
var history = History<Work>.new(max_steps: 200)

// Undo mustn't erase what was drawn in another tab.
live saved = storage.slot("work", @first_work, on.outside_change: @history.clear())

pub live current = @saved.value.drawing
pub live wishes = @saved.value.wishes
pub live can_undo = @history.can_undo()
pub live can_redo = @history.can_redo()

// Makes one step of the history, unless nothing changes.
fn change(make_change: pure fn(edit Work)) {
  before = copy @saved.value
  @saved.change(make_change)
  if @saved.value != before { @history.record(before) }
}

pub fn add_stroke(style: Style, points: Points) { change(work => work.drawing.add(style, points)) }

pub fn erase(ids: [StrokeId]) { change(work => work.drawing.erase(ids)) }

pub fn accept(ghost: Ghost) { change(work => ghost.accept(edit work.drawing)) }

pub fn accept_all(ghosts: [Ghost]) {
  change(work => for ghost in ghosts { ghost.accept(edit work.drawing) })
}

pub fn wish(group: Group, choice: Choice) {
  change(work => make_wish(edit work.wishes, Wish { strokes: group.ids().sorted(), choice }))
}

pub fn start_sheet() { replace_with(Drawing(fitting_paper())) }
pub fn open_example(example: Example) { replace_with(example.draw(fitting_paper())) }

fn replace_with(drawing: Drawing) { change(work => work = Work { drawing }) }

fn fitting_paper() -> Paper {
  (width, height) = Window.size()
  if width < height { :tall } else { :wide }
}

pub fn undo() {
  var work = copy @saved.value
  if @history.undo(edit work) { @saved.set(work) }
}

pub fn redo() {
  var work = copy @saved.value
  if @history.redo(edit work) { @saved.set(work) }
}
