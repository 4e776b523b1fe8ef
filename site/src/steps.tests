// What tests do to a person's work without opening the page, and what they read back from it.
import ./curve { point }
import ./drawing { Points, Stroke, Style }
import ./figures { lines_of, paper_middle, ruled, upper_wings }
import ./grouping { Ease, Grouping }
import ./placing { best_place }
import ./symmetry { Kind, Symmetry, mirror, turn, upright }
import ./wishes { choice_at }
import ./work { Work }

pub fn work_of(lines: [Points]) -> Work {
  var work = Work.blank(:wide)
  for line in lines { work.draw(Style {}, line) }
  work
}

// Returns a sheet of these lines, which are all one object.
pub fn object_of(lines: [Points], symmetry: Symmetry) -> Work {
  var work = work_of(lines)
  work.make_object(copy work.drawing.strokes, symmetry)
  work
}

// Returns a sheet of these lines as one object, whose symmetry is placed where it fits best.
pub fn fitted_object_of(lines: [Points], kind: Kind) -> Work {
  object_of(lines, best_place(ruled(lines).strokes, kind))
}

pub type Layout = between_wings | alone | pair | ring_of_four | three_of_six | named_turn

// Returns a sheet with a copy of something that stands on (0, 0) in each of the layout's places.
pub fn laid_out(layout: Layout, next_copy: fn() -> Points) -> Work {
  (kind, count) = match layout {
    :between_wings | :alone => (mirror, 1)
    :pair => (mirror, 2)
    :ring_of_four => (turn(4), 4)
    :three_of_six => (turn(6), 3)
    :named_turn => (turn(3), 3)
  }

  symmetry = Symmetry { kind, center: paper_middle, tilt: upright }
  lean = point(1.0, if layout == :pair { 1.0 } else { 0.0 }).normalize_or_zero()
  lines: List<Points> = kind.motions()[..count].map(motion => {
    symmetry.carry(
      motion,
      next_copy().map(p => symmetry.center + (p - point(0.0, 50.0)).rotate(lean)),
    )
  })

  match layout {
    :between_wings => work_of(upper_wings + lines.map(line => line.map(p => p + point(0.0, 140.0))))
    :alone | :named_turn => fitted_object_of(lines, kind)
    else => work_of(lines)
  }
}

// Presses the button that has this label on one of the search's cards, as the page does. A test
// that has just read the work can pass those cards as `shown`, to save a search.
pub fn press(edit work: Work, card: Int, label: Str, shown: Grouping? = none) {
  grouping = shown else work.interpret().grouping
  group = grouping.groups[card]
  if label == "Leave as drawn" { return work.wish(group, :as_drawn, grouping) }
  rank =
    group.kinds().find_where(kind => kind.label() == label) else panic("there's no such button")
  work.wish(group, choice_at(group, rank), grouping)
}

// Presses a card's button that adds all of its ghosts.
pub fn add_ghosts(edit work: Work, card: Int) {
  work.accept_all(work.interpret().ghosts.filter(ghost => ghost.group == card))
}

// Returns each card's symmetry and its number of strokes, as in "Mirror of 4".
pub fn cards(work: Work) -> List<Text> {
  work.interpret().grouping.groups.map(it => "{it.symmetry.kind.label()} of {it.moves.size}")
}

pub fn kinds(work: Work) -> List<Kind> {
  work.interpret().grouping.groups.map(group => group.symmetry.kind)
}

pub fn evened(work: Work) -> List<Stroke> {
  work.interpret().grouping.picture(work.drawing.strokes, 100)
}

pub fn lines_at(work: Work, ease: Ease) -> List<Points> {
  lines_of(work.interpret().grouping.picture(work.drawing.strokes, ease))
}
