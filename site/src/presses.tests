// Pressing a symmetry lights it, whatever was pressed before.
import random
import ./examples { Example }
import ./figures { two_figures, work_of }
import ./work { Work }

test "a symmetry that's pressed is lit, after any run of presses on the cards" (seed: u16) {
  set_time_limit(240s)
  var dice = random.new(seed)
  var work = if seed % 2 == 0 {
    Work.from_example(Example.all[dice.below(Example.all.size)], :wide)
  } else {
    work_of(two_figures(seed / 2).map(stroke => stroke.points))
  }

  work.erase([dice.below(2 * work.drawing.strokes.size)])
  var reading = work.interpret()
  for _ in 0..8 {
    groups = copy reading.grouping.groups
    if groups.is_empty() { return }

    // Most presses are on the first card, so that they follow each other there.
    index = if dice.below(3) > 0 { 0 } else { dice.below(groups.size) }
    card = groups[index]
    rank = dice.below(card.kinds().size)
    match dice.below(6) {
      0 => work.accept_all(reading.ghosts.filter(ghost => ghost.group == index))
      1 | 2 => work.wish(card, :as_drawn)
      else => {
        work.wish(card, if rank == 0 { :best_guess } else { :rival(card.kinds()[rank]) })
        expect work.interpret().grouping.groups.any(after => {
          after.symmetry.kind == card.kinds()[rank]
            and not after.is_resting
            and card.ids().any(id => after.has(id))
        })
      }
    }

    reading = work.interpret()
  }
}
