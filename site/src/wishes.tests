// What a press on one of the search's cards keeps, and that it's obeyed. Wishes that only an older
// page made are in older_wishes.tests, and adding a chosen figure's ghosts is in completions.tests.
import random
import ./curve { point }
import ./drawing { Style }
import ./examples { Example }
import ./figures { lines_of, two_figures, upper_wings, upright_at_middle }
import ./grouping { Group }
import ./reading { Reading, interpret }
import ./steps { add_ghosts, cards, press, work_of }
import ./symmetry { kaleidoscope, mirror, turn }
import ./work { Work }

test "a new wish replaces those about its strokes, but the rest of a figure stays as drawn" {
  symmetry = each(some(upright_at_middle(mirror)), none)
  var wishes: List<Wish> = [
    Wish { strokes: [0, 1, 2, 3], choice: :as_drawn },
    Wish { strokes: [4, 5], choice: :rival(mirror), symmetry },
    Wish { strokes: [6], choice: :as_drawn },
    Wish { strokes: [7, 8], choice: :rival(mirror), symmetry },
  ]

  make_wish(edit wishes, Wish { strokes: [2, 3, 4, 6], choice: :best_guess, symmetry })
  expect wishes.map(wish => wish.strokes) == [[0, 1], [7, 8], [2, 3, 4, 6]]
}

fn placed(strokes: List<Int>, choice: Choice) -> PlacedWish {
  PlacedWish { strokes, was_about_several: true, choice }
}

test "a wish follows most of its strokes, and half isn't enough" {
  wishes = [placed([0, 1, 2, 3], :rival(mirror))]
  expect choice_for(wishes, [0, 1, 2, 7, 8, 9]) == some(:rival(mirror))
  expect choice_for(wishes, [0, 1]) is none
}

test "a symmetry that's pressed is lit, after any run of presses on the cards" (seed: u16) {
  set_time_limit(240s)
  var dice = random.new(seed)
  var work = if seed % 2 == 0 {
    Work.from_example(Example.all[dice.below(Example.all.size)], :wide)
  } else {
    work_of(lines_of(two_figures(seed / 2)))
  }

  work.erase([dice.below(2 * work.drawing.strokes.size)])
  var reading = work.interpret()
  for _ in 0..8 {
    groups = copy reading.grouping.groups
    if groups.is_empty() { return }

    // Most presses are on the first card, so that they follow each other there.
    index = if dice.below(3) > 0 { 0 } else { dice.below(groups.size) }
    card = groups[index]
    rank = dice.below(card.kinds().size)
    match dice.below(6) {
      0 => work.accept_all(reading.ghosts.filter(ghost => ghost.group == index))
      1 | 2 => press(edit work, index, "Leave as drawn", shown: reading.grouping)
      else => {
        press(edit work, index, card.kinds()[rank].label(), shown: reading.grouping)
        expect work.interpret().grouping.groups.any(after => {
          after.symmetry.kind == card.kinds()[rank]
            and not after.is_left_as_drawn
            and card.ids().any(id => after.has(id))
        })
      }
    }

    reading = work.interpret()
  }
}

// Returns an example or two figures, with one stroke erased as often as not.
fn any_sheet(seed: Int, edit dice: random.Rng) -> Work {
  var work = if seed % 4 == 0 {
    Work.from_example(Example.all[dice.below(Example.all.size)], :wide)
  } else {
    work_of(lines_of(two_figures(seed)))
  }

  work.erase([dice.below(2 * work.drawing.strokes.size)])
  work
}

fn any_kind_on(card: Group, edit dice: random.Rng) -> Kind {
  copy card.kinds()[dice.below(card.kinds().size)]
}

// Returns the card of this kind that has the most of these strokes, if it has any.
fn card_for(kind: Kind, ids: [StrokeId], reading: Reading) -> Group? {
  reading.grouping.groups
    .filter(group => group.symmetry.kind == kind and ids.any(id => group.has(id)))
    .max_by(group => ids.count(id => group.has(id)))
}

type OtherStep = add_ghosts | trace_ghost | draw_twin | erase | press | leave_as_drawn | make_object

// Does something to a card other than the one that has the chosen strokes.
fn work_elsewhere(edit work: Work, step: OtherStep, chosen: [StrokeId], edit dice: random.Rng) {
  reading = work.interpret()
  if step == :draw_twin {
    shift = point(0.0, if dice.below(2) == 0 { 340.0 } else { -340.0 })
    for stroke in work.drawing.strokes.filter(stroke => chosen.has(stroke.id)) {
      work.draw(Style {}, stroke.points.map(p => point(p.x + 60.0, p.y) + shift))
    }

    return
  }

  groups = reading.grouping.groups
  others = List
    .filled_by(groups.size, i => i)
    .filter(i => groups[i].own is none and not chosen.any(id => groups[i].has(id)))
  if others.is_empty() { return }
  index = others[dice.below(others.size)]
  (card, ghosts) = (groups[index], reading.ghosts.filter(ghost => ghost.group == index))
  match step {
    :add_ghosts => work.accept_all(ghosts)
    :trace_ghost => if ghosts.first() is some(ghost) { work.draw(Style {}, ghost.points) }
    :erase => work.erase([card.moves[dice.below(card.moves.size)].stroke.id])
    :press => press(edit work, index, any_kind_on(card, edit dice).label(), shown: reading.grouping)
    :leave_as_drawn => press(edit work, index, "Leave as drawn", shown: reading.grouping)
    else => work.make_object(card.moves.map(move => move.stroke), Symmetry {
      kind: mirror,
      center: point(600.0, 400.0),
    })
  }
}

test "a chosen symmetry keeps its strokes, whatever is done to the other figures" (seed: u16) {
  set_time_limit(240s)
  var dice = random.new(seed)
  var work = any_sheet(seed, edit dice)
  shown = work.interpret().grouping
  if shown.groups.is_empty() { return }
  index = dice.below(shown.groups.size)
  pressed = shown.groups[index]
  kind = any_kind_on(pressed, edit dice)
  press(edit work, index, kind.label(), shown: shown)
  if dice.below(2) == 0 {
    work.accept_all(
      work.interpret().ghosts.filter(ghost => ghost.founders.any(id => pressed.has(id)))
    )
  }

  chosen = card_for(kind, pressed.ids(), work.interpret()) else panic("it wasn't chosen")

  // A spot that was paired only by its ghost isn't promised, since the search still sees it as
  // loose.
  founders = chosen.moves.filter(move => not chosen.latecomers.has(move.stroke.id))
  partners = chosen.moves.filter(move => founders.any(it => it.family == move.family))
  for _ in 0..4 {
    work_elsewhere(
      edit work,
      OtherStep.all[dice.below(OtherStep.all.size)],
      chosen.ids(),
      edit dice,
    )
    card = card_for(kind, chosen.ids(), work.interpret()) else panic("the choice has lapsed")

    // A twin that overlaps it is drawn on it, which hands its added ghosts back to the search.
    is_drawn_on = not work.completions.any(it => it.founders.any(id => chosen.has(id)))
    expected = if is_drawn_on { founders } else { partners }
    expect not card.is_left_as_drawn and expected.all(move => card.has(move.stroke.id))
  }
}

// The search has dropped "Two mirrors" for this butterfly, which has lost its upper left wing.
fn overruled_butterfly() -> Work {
  var work = Work.from_example(:garden, :wide)
  work.erase([2])
  press(edit work, 0, "Two mirrors")
  add_ghosts(edit work, 1)
  work
}

test "a choice that the search has dropped still takes in a stroke that's drawn for it" {
  var work = overruled_butterfly()
  expect cards(work) == ["Two mirrors of 8", "6-fold kaleidoscope of 7"]
  work.draw(Style {}, work.interpret().ghosts[0].points)
  expect cards(work) == ["Two mirrors of 9", "6-fold kaleidoscope of 7"]
}

test "a choice that the search has dropped still has the search's best guess beside it" {
  var work = overruled_butterfly()
  expect work.interpret().grouping.groups[0].kinds() == [mirror, turn(2), kaleidoscope(2)]
  press(edit work, 0, "Mirror")
  expect cards(work) == ["Mirror of 7", "6-fold kaleidoscope of 7"]
}

test "two like cats don't become one figure once a symmetry is chosen for either" {
  var work = work_of(lines_of(two_figures(160)))
  press(edit work, 1, "Mirror")
  add_ghosts(edit work, 0)
  expect cards(work) == ["Mirror of 12", "Mirror of 10"]
}

test "a choice for the strokes that a runner-up left over doesn't undo that runner-up" {
  var work = work_of(lines_of(two_figures(420)))
  press(edit work, 0, "Half turn")
  before = cards(work)
  expect before[..2].sorted() == ["Half turn of 5", "Mirror of 4"]
  left_over = work.interpret().grouping.groups.find_where(it => it.symmetry.kind == mirror)
  press(edit work, left_over else panic("there's no such card"), "Mirror")
  expect cards(work) == before
}

test "a choice lapses when its partners have been erased" {
  var work = work_of(upper_wings)
  press(edit work, 0, "Mirror")
  work.erase([0])
  expect cards(work).is_empty()
}

test "a figure that's left as drawn stays so when some of its partners are erased" {
  var drawing = Example.garden.draw(:wide)
  wish = Wish { strokes: interpret(drawing).grouping.groups[0].ids(), choice: :as_drawn }
  drawing.erase([4, 6, 8])
  reading = interpret(drawing, wishes: [wish])
  expect reading.grouping.groups[0].ids().sorted() == [0, 1, 2]
  expect reading.grouping.groups.map(group => group.is_left_as_drawn) == [true, false]
}

fn are_left_as_drawn(work: Work) -> List<Bool> {
  work.interpret().grouping.groups.map(group => group.is_left_as_drawn)
}

test "a runner-up that was completed and then left as drawn can be chosen again" {
  var work = Work.from_example(:garden, :wide)
  press(edit work, 0, "Two mirrors")
  add_ghosts(edit work, 0)
  for label in ["Leave as drawn", "Leave as drawn", "Two mirrors"] { press(edit work, 0, label) }

  expect are_left_as_drawn(work) == [false, false]
    and work.interpret().grouping.groups[0].moves.size == 16
}

test "a spot that was left as drawn with a runner-up lets the card that it joins later be evened" {
  var work = Work.from_example(:garden, :wide)
  for label in ["Two mirrors", "Leave as drawn", "Mirror"] { press(edit work, 0, label) }

  add_ghosts(edit work, 0)
  expect are_left_as_drawn(work) == [false, false] and work.interpret().grouping.groups[0].has(9)
}

test "choosing for one part of what was left as drawn leaves a part with its own card as drawn" {
  var work = Work.from_example(:garden, :wide)
  strokes = copy work.drawing.strokes
  work.make_object(strokes, work.interpret().grouping.groups[0].symmetry)
  work.set_left_as_drawn(copy work.objects[0], true)
  work.change_strokes(copy work.objects[0], [])
  expect are_left_as_drawn(work) == [true, true]
  press(edit work, 0, "Mirror")
  expect are_left_as_drawn(work) == [false, true]
}
