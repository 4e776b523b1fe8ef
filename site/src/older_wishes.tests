// Symmetries that were chosen before the page kept their places. It no longer makes such wishes,
// but stored work may have them, so these tests make them by hand.
import json
import ./doodles
import ./drawing { StrokeId, Style }
import ./examples { Example }
import ./figures { drawing_of, middle_pose, sketch, two_figures, unfinished_sun }
import ./hand { Pose }
import ./reading { interpret }
import ./steps { cards, work_of }
import ./symmetry { kaleidoscope, mirror }
import ./wishes { Choice, Wish, make_wish }
import ./work { Work }

fn older_wish(strokes: [StrokeId], choice: Choice) -> Wish { Wish { strokes, choice } }

test "choosing a mirror for one flower doesn't pair it with the flower beside it" {
  flowers = drawing_of(two_figures(5))
  [left, right] = interpret(flowers).grouping.groups else panic("there aren't two")
  chosen = interpret(flowers, wishes: [older_wish(left.ids(), :rival(mirror))])
  expect chosen.grouping.groups.map(group => group.symmetry.kind) == [mirror, right.symmetry.kind]
}

test "each button on a card gives the symmetry that it names, and changes no other card" (
  seed: u16,
  card: u8,
  clicks: (u8, u8),
) {
  set_time_limit(120s)
  drawing = drawing_of(two_figures(seed))
  var others = interpret(drawing).grouping.groups.filter(group => group.moves.size > 1)
  var group = others.remove(Int(card) % others.size), wishes = List<Wish>()
  for click in [clicks.0, clicks.1] {
    rank = Int(click) % group.kinds().size
    kind = copy group.kinds()[rank]
    choice: Choice = if rank == 0 { :best_guess } else { :rival(kind) }
    make_wish(edit wishes, older_wish(group.ids(), choice))
    groups = interpret(drawing, wishes: wishes).grouping.groups
    expect others.all(other => groups.any(it => it.moves == other.moves))
    ids = group.ids()
    group = groups.max_by(it => ids.count(id => it.has(id))) else panic("there are no cards")
    expect group.symmetry.kind == kind and not group.is_left_as_drawn
  }
}

test "a lone heart is left alone until it's asked for" {
  drawing = drawing_of(sketch(1, 1.0, hand => doodles.heart(edit hand, middle_pose)))
  expect interpret(drawing).grouping.picture(drawing.strokes, 100) == drawing.strokes
  about_erased_pair = interpret(drawing, wishes: [older_wish([0, 7], :best_guess)])
  expect about_erased_pair.grouping.groups.map(group => group.is_left_as_drawn) == [true]
  asked = interpret(drawing, wishes: [older_wish([0], :best_guess)])
  expect asked.grouping.picture(drawing.strokes, 100) != drawing.strokes and asked.ghosts.is_empty()
}

test "wings that are left as drawn stay so when a heart that's being evened joins them" {
  drawing = drawing_of(sketch(0, 0.5, hand => {
    hand.draw_both(middle_pose, Style {}, [(20, 0), (250, -190), (220, 130)])
    for x in [760.0, 440.0] { doodles.heart(edit hand, Pose { x, y: 380.0, scale: 0.45 }) }
  }))

  wishes = [Wish { strokes: [0, 1], choice: :as_drawn }, older_wish([2], :best_guess)]
  evened = interpret(drawing, wishes: wishes).grouping.picture(drawing.strokes, 100)
  expect evened[..2] == drawing.strokes[..2]
}

test "a group is left as drawn with any one of its strokes, until a choice on that group's card" {
  drawing = Example.garden.draw(:wide)
  var wishes: List<Wish> = [Wish { strokes: [1], choice: :as_drawn }]
  groups = interpret(drawing, wishes: wishes).grouping.groups
  expect groups.map(group => group.is_left_as_drawn) == [true, false]
  make_wish(edit wishes, older_wish(groups[0].ids(), :best_guess))
  expect interpret(drawing, wishes: wishes).grouping.groups.all(group => not group.is_left_as_drawn)
}

test "a choice that an earlier version stored outlasts its ghosts too" {
  drawing = json.encode(work_of(unfinished_sun()).drawing)
  choice = json.encode(Choice.rival(kaleidoscope(4)))
  stored =
    `{"drawing":` + drawing + `,"wishes":[{"strokes":[0,1,2,3,4,5,6],"choice":` + choice + "}]}"
  var work = json.try_decode<Work>(stored) else panic("it can't be read")
  work.accept_all(work.interpret().ghosts)
  expect cards(work) == ["4-fold kaleidoscope of 9"]
}
