// What tests do to a person's work without opening the page, and what they read back from it.
import ./drawing { Points, Stroke, Style }
import ./figures { lines_of }
import ./grouping { Ease, Grouping }
import ./symmetry { Symmetry }
import ./work { Work }

pub fn work_of(lines: [Points]) -> Work {
  var work = Work.blank(:wide)
  for line in lines { work.draw(Style {}, line) }
  work
}

// Returns a sheet of these lines, which are all one object.
pub fn object_of(lines: [Points], symmetry: Symmetry) -> Work {
  var work = work_of(lines)
  work.make_object(copy work.drawing.strokes, symmetry)
  work
}

// Presses the button that has this label on one of the search's cards, as the page does. A test
// that has just read the work can pass those cards as `shown`, to save a search.
pub fn press(edit work: Work, card: Int, label: Str, shown: Grouping? = none) {
  grouping = shown else work.interpret().grouping
  group = grouping.groups[card]
  if label == "Leave as drawn" { return work.wish(group, :as_drawn, shown: grouping) }
  rank =
    group.kinds().find_where(kind => kind.label() == label) else panic("there's no such button")
  work.wish(
    group,
    if rank == 0 { :best_guess } else { :rival(group.kinds()[rank]) },
    shown: grouping,
  )
}

// Presses a card's button that adds all of its ghosts.
pub fn add_ghosts(edit work: Work, card: Int) {
  work.accept_all(work.interpret().ghosts.filter(ghost => ghost.group == card))
}

// Returns each card's symmetry and its number of strokes, as in "Mirror of 4".
pub fn cards(work: Work) -> List<Text> {
  work.interpret().grouping.groups.map(it => "{it.symmetry.kind.label()} of {it.moves.size}")
}

pub fn evened(work: Work) -> List<Stroke> {
  work.interpret().grouping.picture(work.drawing.strokes, 100)
}

pub fn lines_at(work: Work, ease: Ease) -> List<Points> {
  lines_of(work.interpret().grouping.picture(work.drawing.strokes, ease))
}
