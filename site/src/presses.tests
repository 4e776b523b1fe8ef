// Pressing a symmetry lights it, whatever was pressed before.
import random
import ./examples { Example }
import ./figures { two_figures, work_of }
import ./symmetry { kaleidoscope }
import ./wishes { Choice }
import ./work { Work }

test "a symmetry that's pressed is lit, after any run of presses on the cards" (seed: u16) {
  set_time_limit(240s)
  var dice = random.new(seed)
  var work = if seed % 2 == 0 {
    Work.from_example(Example.all[dice.below(Example.all.size)], :wide)
  } else {
    work_of(two_figures(seed / 2).map(stroke => stroke.points))
  }

  work.erase([dice.below(2 * work.drawing.strokes.size)])
  var reading = work.interpret()
  for _ in 0..8 {
    groups = copy reading.grouping.groups
    if groups.is_empty() { return }

    // Most presses are on the first card, so that they follow each other there.
    index = if dice.below(3) > 0 { 0 } else { dice.below(groups.size) }
    card = groups[index]
    rank = dice.below(card.kinds().size)
    match dice.below(6) {
      0 => work.accept_all(reading.ghosts.filter(ghost => ghost.group == index))
      1 | 2 => work.wish(card, :as_drawn, shown: reading.grouping)
      else => {
        work.wish(
          card,
          if rank == 0 { :best_guess } else { :rival(card.kinds()[rank]) },
          shown: reading.grouping,
        )
        expect work.interpret().grouping.groups.any(after => {
          after.symmetry.kind == card.kinds()[rank]
            and not after.is_resting
            and card.ids().any(id => after.has(id))
        })
      }
    }

    reading = work.interpret()
  }
}

fn press_first_card(edit work: Work, choice: Choice) {
  shown = work.interpret().grouping
  work.wish(shown.groups[0], choice, shown: shown)
}

fn complete_first_card(edit work: Work) {
  work.accept_all(work.interpret().ghosts.filter(ghost => ghost.group == 0))
}

fn resting(work: Work) -> List<Bool> {
  work.interpret().grouping.groups.map(group => group.is_resting)
}

test "a runner-up that was completed and then left as drawn can be chosen again" {
  var work = Work.from_example(:garden, :wide)
  press_first_card(edit work, :rival(kaleidoscope(2)))
  complete_first_card(edit work)
  for choice in [Choice.as_drawn, :as_drawn, :rival(kaleidoscope(2))] {
    press_first_card(edit work, choice)
  }

  expect resting(work) == [false, false] and work.interpret().grouping.groups[0].moves.size == 16
}

test "a spot that was left as drawn with a runner-up doesn't still the card that it joins later" {
  var work = Work.from_example(:garden, :wide)
  for choice in [Choice.rival(kaleidoscope(2)), :as_drawn, :best_guess] {
    press_first_card(edit work, choice)
  }

  complete_first_card(edit work)
  expect resting(work) == [false, false] and work.interpret().grouping.groups[0].has(9)
}

test "choosing for one part of what was left as drawn leaves a part with its own card still" {
  var work = Work.from_example(:garden, :wide)
  strokes = copy work.drawing.strokes
  work.make_object(strokes, work.interpret().grouping.groups[0].symmetry)
  work.set_resting(copy work.objects[0], true)
  work.change_strokes(copy work.objects[0], [])
  expect resting(work) == [true, true]
  press_first_card(edit work, :best_guess)
  expect resting(work) == [false, true]
}
