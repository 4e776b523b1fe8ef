// What the person has said about the page's guesses. Groups are found afresh after every stroke, so
// a wish names the strokes that it was made about, and follows most of them.
import json { Json }
import ./drawing { Stroke, StrokeId }
import ./symmetry { Kind, Symmetry }

pub type Choice = best_guess | rival(kind: Kind) | as_drawn

// `latecomers` are those of its strokes that weren't in the group when the search found it.
// `symmetry` is the one that was pressed, in its place. Older versions of the page didn't keep it.
pub data Wish {
  strokes: List<StrokeId>,
  choice: Choice,
  latecomers: List<StrokeId> = [],
  symmetry: Symmetry? = none,
}

pub Choice is Json
pub Wish is Json { symmetry as "guide" }

// A new wish takes the place of any that were about its strokes, or others on its `card`. But a
// figure that was left as drawn may have come apart since, and a choice about one part mustn't set
// the others moving.
pub fn make_wish(edit wishes: List<Wish>, take wish: Wish, card: [StrokeId] = []) {
  ids = wish.strokes + card
  wake(edit wishes, ids)
  wishes.retain(older => not older.strokes.any(id => ids.has(id)))
  wishes.push(wish)
}

// These strokes are no longer left as drawn. A chosen symmetry keeps all of its strokes, or else a
// wish about a pair would turn into a wish about the other one alone.
pub fn wake(edit wishes: List<Wish>, ids: [StrokeId]) {
  claim every id: StrokeId {
    is_left_as_drawn(wishes, id) == (is_left_as_drawn(old wishes, id) and not ids.has(id))
  }

  claim every id: StrokeId {
    if was_chosen_alone(wishes, id) { was_chosen_alone(old wishes, id) }
  }

  claim keeps_choices(old wishes, wishes)

  for edit wish in wishes {
    if wish.choice == :as_drawn { wish.strokes.retain(id => not ids.has(id)) }
  }

  wishes.retain(wish => not wish.strokes.is_empty())
}

// Whether every symmetry that was chosen for some strokes is still there, just as it was.
pub spec fn keeps_choices(before: [Wish], after: [Wish]) -> Bool {
  every chosen in before {
    chosen.choice == :as_drawn
      or chosen.strokes.is_empty()
      or (any kept in after { identical(kept, chosen) })
  }
}

pub fn is_left_as_drawn(wishes: [Wish], id: StrokeId) -> Bool {
  wishes.any(wish => wish.choice == :as_drawn and wish.strokes.has(id))
}

// Returns the other strokes that were left as drawn together with any of these.
pub fn left_as_drawn_with(wishes: [Wish], ids: [StrokeId]) -> List<StrokeId> {
  wishes
    .filter(wish => wish.choice == :as_drawn and wish.strokes.any(id => ids.has(id)))
    .flat_map(wish => wish.strokes.filter(id => not ids.has(id)))
}

pub fn has_chosen_symmetry(wishes: [Wish], ids: [StrokeId]) -> Bool {
  wishes.any(wish => wish.choice != :as_drawn and wish.strokes.any(id => ids.has(id)))
}

// Whether a symmetry was chosen on the card that this stroke had to itself.
pub spec fn was_chosen_alone(wishes: [Wish], id: StrokeId) -> Bool {
  any wish in wishes { wish.choice != :as_drawn and wish.is_about_only(id) }
}

spec fn Wish.is_about_only(self, id: StrokeId) -> Bool {
  @strokes.has(id) and (every other in @strokes { other == id or @latecomers.has(other) })
}

// A wish that knows its strokes by their positions in the drawing, as the search does.
pub data PlacedWish {
  strokes: List<Int>,
  was_about_several: Bool,
  choice: Choice,
  symmetry: Symmetry? = none,
}

pub spec fn PlacedWish.asks_to_even_only(self, stroke: Int) -> Bool {
  @choice != :as_drawn and not @was_about_several and @strokes.has(stroke)
}

pub fn place(wishes: [Wish], strokes: [Stroke]) -> List<PlacedWish> {
  claim every placed in result {
    every at, stroke in strokes {
      if placed.asks_to_even_only(at) { was_chosen_alone(wishes, stroke.id) }
    }
  }

  wishes.map(wish => {
    founders = wish.strokes.filter(id => not wish.latecomers.has(id))
    PlacedWish {
      strokes: founders.filter_map(id => strokes.find_where(stroke => stroke.id == id)),
      was_about_several: founders.size > 1,
      choice: wish.choice,
      symmetry: wish.symmetry,
    }
  })
}

pub fn left_as_drawn(wishes: [PlacedWish]) -> List<Int> {
  wishes.filter(wish => wish.choice == :as_drawn).flat_map(wish => wish.strokes)
}

// Returns the latest choice that was made about mostly these strokes.
pub fn choice_for(wishes: [PlacedWish], strokes: [Int]) -> Choice? {
  wishes.last_where(
    wish => 2 * wish.strokes.count(it => strokes.has(it)) > wish.strokes.size
  )?.choice
}

// A wish that was made about a pair says nothing about the one that's left after an erasure.
pub fn choice_about_only(wishes: [PlacedWish], stroke: Int) -> Choice? {
  wishes.last_where(wish => not wish.was_about_several and wish.strokes == [stroke])?.choice
}
