// Pressing a symmetry lights it, whatever was pressed before.
import random
import ./examples { Example }
import ./figures { lines_of, two_figures }
import ./steps { add_ghosts, press, work_of }
import ./work { Work }

test "a symmetry that's pressed is lit, after any run of presses on the cards" (seed: u16) {
  set_time_limit(240s)
  var dice = random.new(seed)
  var work = if seed % 2 == 0 {
    Work.from_example(Example.all[dice.below(Example.all.size)], :wide)
  } else {
    work_of(lines_of(two_figures(seed / 2)))
  }

  work.erase([dice.below(2 * work.drawing.strokes.size)])
  var reading = work.interpret()
  for _ in 0..8 {
    groups = copy reading.grouping.groups
    if groups.is_empty() { return }

    // Most presses are on the first card, so that they follow each other there.
    index = if dice.below(3) > 0 { 0 } else { dice.below(groups.size) }
    card = groups[index]
    rank = dice.below(card.kinds().size)
    match dice.below(6) {
      0 => work.accept_all(reading.ghosts.filter(ghost => ghost.group == index))
      1 | 2 => press(edit work, index, "Leave as drawn", shown: reading.grouping)
      else => {
        press(edit work, index, card.kinds()[rank].label(), shown: reading.grouping)
        expect work.interpret().grouping.groups.any(after => {
          after.symmetry.kind == card.kinds()[rank]
            and not after.is_resting
            and card.ids().any(id => after.has(id))
        })
      }
    }

    reading = work.interpret()
  }
}

fn resting(work: Work) -> List<Bool> {
  work.interpret().grouping.groups.map(group => group.is_resting)
}

test "a runner-up that was completed and then left as drawn can be chosen again" {
  var work = Work.from_example(:garden, :wide)
  press(edit work, 0, "Two mirrors")
  add_ghosts(edit work, 0)
  for label in ["Leave as drawn", "Leave as drawn", "Two mirrors"] { press(edit work, 0, label) }

  expect resting(work) == [false, false] and work.interpret().grouping.groups[0].moves.size == 16
}

test "a spot that was left as drawn with a runner-up doesn't still the card that it joins later" {
  var work = Work.from_example(:garden, :wide)
  for label in ["Two mirrors", "Leave as drawn", "Mirror"] { press(edit work, 0, label) }

  add_ghosts(edit work, 0)
  expect resting(work) == [false, false] and work.interpret().grouping.groups[0].has(9)
}

test "choosing for one part of what was left as drawn leaves a part with its own card still" {
  var work = Work.from_example(:garden, :wide)
  strokes = copy work.drawing.strokes
  work.make_object(strokes, work.interpret().grouping.groups[0].symmetry)
  work.set_resting(copy work.objects[0], true)
  work.change_strokes(copy work.objects[0], [])
  expect resting(work) == [true, true]
  press(edit work, 0, "Mirror")
  expect resting(work) == [false, true]
}
