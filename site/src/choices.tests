// A symmetry that's pressed on a card stays in force, whatever is done to the rest of the sheet.
import random
import ./curve { point }
import ./drawing { Points, StrokeId, Style }
import ./examples { Example }
import ./figures { two_figures, work_of }
import ./grouping { Group }
import ./reading { Reading }
import ./symmetry { Kind, Symmetry, mirror }
import ./work { Work }

// Returns an example or two figures, with one stroke erased as often as not.
fn any_sheet(seed: Int, edit dice: random.Rng) -> Work {
  var work = if seed % 4 == 0 {
    Work.from_example(Example.all[dice.below(Example.all.size)], :wide)
  } else {
    work_of(two_figures(seed).map(stroke => stroke.points))
  }

  work.erase([dice.below(2 * work.drawing.strokes.size)])
  work
}

// Presses one of a card's symmetries, as `guesses.Choices` does, and returns it.
fn press_any(edit work: Work, card: Group, edit dice: random.Rng) -> Kind {
  rank = dice.below(card.kinds.size)
  work.wish(card, if rank == 0 { :best_guess } else { :rival(card.kinds[rank]) })
  copy card.kinds[rank]
}

// Returns the card of this kind that has the most of these strokes, if it has any.
fn card_for(kind: Kind, ids: [StrokeId], reading: Reading) -> Group? {
  reading.grouping.groups
    .filter(group => group.symmetry.kind == kind and ids.any(id => group.has(id)))
    .max_by(group => ids.count(id => group.has(id)))
}

type Step = add_ghosts | trace_ghost | draw_twin | erase | press | leave_as_drawn | make_object

// Does something to a card other than the one that has the chosen strokes.
fn work_elsewhere(edit work: Work, step: Step, chosen: [StrokeId], edit dice: random.Rng) {
  reading = work.interpret()
  if step == :draw_twin {
    shift = point(0.0, if dice.below(2) == 0 { 340.0 } else { -340.0 })
    for stroke in work.drawing.strokes.filter(stroke => chosen.has(stroke.id)) {
      work.draw(Style {}, stroke.points.map(p => point(p.x + 60.0, p.y) + shift))
    }

    return
  }

  groups = reading.grouping.groups
  others = List
    .filled_by(groups.size, i => i)
    .filter(i => groups[i].own is none and not chosen.any(id => groups[i].has(id)))
  if others.is_empty() { return }
  index = others[dice.below(others.size)]
  (card, ghosts) = (groups[index], reading.ghosts.filter(ghost => ghost.group == index))
  match step {
    :add_ghosts => work.accept_all(ghosts)
    :trace_ghost => if ghosts.first() is some(ghost) { work.draw(Style {}, ghost.points) }
    :erase => work.erase([card.moves[dice.below(card.moves.size)].stroke.id])
    :press => _ = press_any(edit work, card, edit dice)
    :leave_as_drawn => work.wish(card, :as_drawn)
    else => work.make_object(card.moves.map(move => move.stroke), Symmetry {
      kind: mirror,
      center: point(600.0, 400.0),
    })
  }
}

test "a chosen symmetry keeps its strokes, whatever is done to the other objects" (seed: u16) {
  set_time_limit(240s)
  var dice = random.new(seed)
  var work = any_sheet(seed, edit dice)
  cards = work.interpret().grouping.groups
  if cards.is_empty() { return }
  pressed = cards[dice.below(cards.size)]
  kind = press_any(edit work, pressed, edit dice)
  chosen = card_for(kind, pressed.ids(), work.interpret())?.ids() else panic("it wasn't chosen")
  for _ in 0..4 {
    work_elsewhere(edit work, Step.all[dice.below(Step.all.size)], chosen, edit dice)
    card = card_for(kind, chosen, work.interpret())
    expect card is some(kept) and not kept.is_resting and chosen.all(id => kept.has(id))
  }
}
