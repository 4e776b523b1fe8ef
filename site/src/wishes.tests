import ./doodles
import ./drawing { Style }
import ./examples { Example }
import ./figures { drawing_of, middle_pose, sketch, two_figures }
import ./hand { Pose }
import ./reading { interpret }
import ./symmetry { mirror }

fn placed(strokes: List<Int>, choice: Choice) -> PlacedWish {
  PlacedWish { strokes, was_about_several: true, choice }
}

test "an object that's left as drawn stays so when some of its partners are erased" {
  var drawing = Example.garden.draw(:wide)
  wish = Wish { strokes: interpret(drawing).grouping.groups[0].ids(), choice: :as_drawn }
  drawing.erase([4, 6, 8])
  reading = interpret(drawing, wishes: [wish])
  expect reading.grouping.groups[0].ids().sorted() == [0, 1, 2]
  expect reading.grouping.groups.map(group => group.is_resting) == [true, false]
}

test "wings that are left as drawn stay so when a heart that's being evened joins them" {
  drawing = drawing_of(sketch(0, 0.5, hand => {
    hand.draw_both(middle_pose, Style {}, [(20, 0), (250, -190), (220, 130)])
    for x in [760.0, 440.0] { doodles.heart(edit hand, Pose { x, y: 380.0, scale: 0.45 }) }
  }))

  wishes = [Wish { strokes: [0, 1], choice: :as_drawn }, Wish { strokes: [2], choice: :best_guess }]
  evened = interpret(drawing, wishes: wishes).grouping.picture(drawing.strokes, 100)
  expect evened[..2] == drawing.strokes[..2]
}

test "choosing a mirror for one flower doesn't pair it with the flower beside it" {
  flowers = drawing_of(two_figures(5))
  [left, right] = interpret(flowers).grouping.groups else panic("there aren't two")
  chosen = interpret(flowers, wishes: [Wish { strokes: left.ids(), choice: :rival(mirror) }])
  expect chosen.grouping.groups.map(group => group.symmetry.kind) == [mirror, right.symmetry.kind]
}

test "each button on a card gives the symmetry that it names, and changes no other card" (
  seed: u16,
  card: u8,
  clicks: (u8, u8),
) {
  set_time_limit(120s)
  drawing = drawing_of(two_figures(seed))
  var others = interpret(drawing).grouping.groups.filter(group => group.moves.size > 1)
  var group = others.remove(Int(card) % others.size), wishes = List<Wish>()
  for click in [clicks.0, clicks.1] {
    rank = Int(click) % group.kinds().size
    kind = copy group.kinds()[rank]
    choice: Choice = if rank == 0 { :best_guess } else { :rival(kind) }
    make_wish(edit wishes, Wish { strokes: group.ids(), choice })
    groups = interpret(drawing, wishes: wishes).grouping.groups
    expect others.all(other => groups.any(it => it.moves == other.moves))
    ids = group.ids()
    group = groups.max_by(it => ids.count(id => it.has(id))) else panic("there are no cards")
    expect group.symmetry.kind == kind and not group.is_resting
  }
}

test "a wish follows most of its strokes, and half isn't enough" {
  wishes = [placed([0, 1, 2, 3], :rival(mirror))]
  expect choice_for(wishes, [0, 1, 2, 7, 8, 9]) == some(:rival(mirror))
  expect choice_for(wishes, [0, 1]) is none
}

test "one stroke that's left as drawn keeps its group still, until a choice on that group's card" {
  drawing = Example.garden.draw(:wide)
  var wishes: List<Wish> = [Wish { strokes: [1], choice: :as_drawn }]
  groups = interpret(drawing, wishes: wishes).grouping.groups
  expect groups.map(group => group.is_resting) == [true, false]
  make_wish(edit wishes, Wish { strokes: groups[0].ids(), choice: :best_guess })
  expect interpret(drawing, wishes: wishes).grouping.groups.all(group => not group.is_resting)
}

test "a new wish replaces those about its strokes, but the rest of an object stays as drawn" {
  var wishes: List<Wish> = [
    Wish { strokes: [0, 1, 2, 3], choice: :as_drawn },
    Wish { strokes: [4, 5], choice: :rival(mirror) },
    Wish { strokes: [6], choice: :as_drawn },
    Wish { strokes: [7, 8], choice: :rival(mirror) },
  ]

  make_wish(edit wishes, Wish { strokes: [2, 3, 4, 6], choice: :best_guess })
  expect wishes.map(wish => wish.strokes) == [[0, 1], [7, 8], [2, 3, 4, 6]]
}
