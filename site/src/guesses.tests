import test_tabs { BrowserTab, css, role }
import ./curve { encloses, point }
import ./doodles
import ./drawing { Style }
import ./figures { lower_wings, sketch, star, tails, unfinished_sun, upper_wings }
import ./hand { Pose }
import ./visitor {
  button_on, card_texts, draw, draw_all, ghost_lines, lit_on, open_blank_sheet, open_garden,
  open_lines, open_wings, paths, settle, small_wing,
}

with test_tabs

fn names(tab: BrowserTab) -> List<Text> { tab.texts(css(".guess .name")) }

test "the panel lists each figure, and counts its strokes and those left over" {
  tab = open_garden()
  expect names(tab) == ["Mirror", "6-fold kaleidoscope"]
  expect tab.texts(css(".about p")) == ["9 strokes, fairly alike", "5 strokes, very alike"]
  expect tab.texts(css(".complete")) == ["Add 1 missing stroke", "Add 2 missing strokes"]
  expect tab.texts(css(".summary")) == ["4 strokes have no partner, and are left alone."]
}

test "wings that differ in size by a quarter are only fairly alike" {
  tab = open_wings()
  expect tab.texts(css(".about p")) == ["2 strokes, fairly alike"]
  expect tab.texts(css(".summary")) == ["Every stroke is in a group."]
}

test "the panel says what to do next on an empty sheet, and after one stroke" {
  tab = open_blank_sheet()
  settle()
  expect tab.has_text(css(".summary"), "Draw freehand")
  draw(tab, small_wing)
  settle()
  expect tab.has_text(css(".summary"), "Nothing pairs up yet") and names(tab).is_empty()
}

test "a card's button adds only its own ghosts, as one step" {
  tab = open_garden()
  tab.click("Add 2 missing strokes")
  settle()
  expect paths(tab).size == 20 and tab.texts(css(".complete")) == ["Add 1 missing stroke"]
  tab.click("Undo")
  expect paths(tab).size == 18
}

test "nothing on a card adds a ghost, other than a press of its button" {
  tab = open_garden()
  tab.click(css(".guess:nth-of-type(2) .preview"))
  tab.double_click(role(:heading, "2 6-fold kaleidoscope"))
  for label in ["6-fold turn", "Leave as drawn", "6-fold kaleidoscope"] {
    tab.click(button_on(2, label))
    settle()
  }

  tab.hover("Add 2 missing strokes")
  tab.focus("Add 2 missing strokes")
  tab.pointer_down()
  settle()
  expect paths(tab).size == 18
  tab.pointer_up()
  expect paths(tab).size == 20
}

test "another guess can be chosen, and it holds as its ghosts are added and after a reload" {
  tab = open_garden()
  tab.click(button_on(2, "6-fold turn"))
  settle()
  expect names(tab) == ["Mirror", "6-fold turn"] and tab.count(css(".guide line")) == 1
  tab.click("Add 2 missing strokes")
  tab.reload()
  settle()
  expect names(tab) == ["Mirror", "6-fold turn"]
  tab.click(button_on(2, "6-fold kaleidoscope"))
  settle()
  expect names(tab) == ["Mirror", "6-fold kaleidoscope"]
}

test "a sun that's read as 4-fold stays so when its ghosts are added, and can go back to 8-fold" {
  set_time_limit(120s)
  tab = open_blank_sheet()
  for line in unfinished_sun() { draw(tab, line) }
  settle()
  tab.click(button_on(1, "4-fold kaleidoscope"))
  settle()
  if each(true, false) {
    tab.click("Add 2 missing strokes")
  } else {
    for ghost in [point(600.0, 288.0), point(680.0, 320.0)] {
      draw(tab, [ghost])
      settle()
      expect names(tab) == ["4-fold kaleidoscope"]
    }
  }

  for _ in 0..2 {
    settle()
    expect tab.texts(css(".choices [aria-pressed=true]")) == ["4-fold kaleidoscope"]
    expect tab.texts(css(".about p")) == ["9 strokes, very alike"]
      and tab.count(css(".ghostly")) == 0
    tab.reload()
  }

  settle()
  tab.click(button_on(1, "8-fold kaleidoscope"))
  settle()
  expect names(tab) == ["8-fold kaleidoscope"]
  expect tab.texts(css(".about p")) == ["9 strokes, very alike"]
}

test "a figure that's left as drawn doesn't move and offers no ghosts, while the other is evened" {
  tab = open_garden()
  as_drawn = paths(tab)
  tab.type("Evenness", "100")
  tab.click(button_on(1, "Leave as drawn"))
  draw(tab, [point(600.0, 750.0)])
  settle()
  expect paths(tab)[..10] == as_drawn[..10] and paths(tab)[13] != as_drawn[13]
  expect tab.texts(css(".complete")) == ["Add 2 missing strokes"]
  tab.click(button_on(1, "Mirror"))
  settle()
  expect paths(tab)[1] != as_drawn[1]
}

test "a card that's left over from the last drawing makes no choice about this one" {
  tab = open_garden()
  tab.click("Examples")
  tab.click("Cat and heart")
  stored = tab.stored(:local, "work")
  expect names(tab) == ["Mirror", "6-fold kaleidoscope"]
  tab.click(button_on(1, "Leave as drawn"))
  expect tab.stored(:local, "work") == stored
}

test "pointing at a card lights its strokes, with partners in the same color" {
  tab = open_garden()
  tab.hover(role(:heading, "2 6-fold kaleidoscope"))
  expect tab.count(css(".halo")) == 5 and tab.count(css(".halo.family-0")) == 4
  tab.hover("Even out")
  expect tab.count(css(".halo")) == 0
}

test "tabbing through the cards lights each one's strokes, and adds no ghost" {
  tab = open_garden()
  tab.focus("Even out")
  var lit = List<Int>()
  for _ in 0..tab.count(css(".guess button")) {
    tab.press("tab")
    lit.push(tab.count(css(".halo")))
  }

  expect lit
    == List.filled(tab.count(css(".guess:nth-of-type(1) button")), 9)
      + List.filled(tab.count(css(".guess:nth-of-type(2) button")), 5)
  tab.focus("Even out")
  expect tab.count(css(".halo")) == 0 and paths(tab).size == 18
}

test "a card's lights go out once the keyboard or a finger has left it" {
  tab = open_garden()
  if each(true, false) {
    tab.press_in("Add 2 missing strokes", "enter")
    settle()
    tab.focus("Even out")
  } else {
    tab.tap("6-fold turn")
    settle()
  }

  expect tab.count(css(".halo")) == 0
}

test "a card that's undone from under the keyboard doesn't light the next to take its place" {
  tab = open_wings()
  tab.focus("Even out")
  tab.press("tab")
  expect tab.count(css(".halo")) == 2
  for keys in ["control+z", "control+y"] {
    tab.press(keys)
    settle()
  }

  expect names(tab) == ["Mirror"] and tab.count(css(".halo")) == 0
}

test "a heart in one stroke is offered a mirror, and moves only once that's chosen" {
  tab = open_garden()
  tab.click("Examples")
  tab.click("Cat and heart")
  settle()
  heart = paths(tab)[11]
  tab.type("Evenness", "100")
  expect paths(tab)[11] == heart
  expect tab.attribute(button_on(2, "Leave as drawn"), "aria-pressed") == "true"
  tab.click(button_on(2, "Mirror"))
  settle()
  expect paths(tab)[11] != heart and tab.is_visible("1 stroke, evened against itself")
}

test "choosing a mirror for a heart doesn't even a star across the sheet" {
  set_time_limit(120s)
  tab = open_blank_sheet()
  figures = sketch(1, 0.8, hand => {
    doodles.heart(edit hand, Pose { x: 300.0, y: 400.0 })
    hand.draw(Pose { x: 900.0, y: 400.0 }, Style {}, star(5))
  })

  for stroke in figures { draw(tab, stroke.points) }
  settle()
  as_drawn = paths(tab)
  tab.click(button_on(1, "Mirror"))
  tab.type("Evenness", "100")
  settle()
  expect paths(tab)[0] != as_drawn[0] and paths(tab)[1] == as_drawn[1]
  expect tab.texts(css(".choices [aria-pressed=true]")) == ["Mirror", "Leave as drawn"]
}

test "the butterfly keeps its chosen symmetry and its strokes as petals are added to the flower" {
  set_time_limit(120s)
  tab = open_garden()
  tab.click("Eraser")
  draw(tab, [point(138.0, 109.0)])
  settle()
  tab.click(button_on(1, "Two mirrors"))
  settle()
  if each(true, false) {
    tab.click("Add 2 missing strokes")
  } else {
    petal = ghost_lines(tab).first_where(line => encloses(line, point(868.0, 390.0)))
    tab.click("Pen")
    draw(tab, petal else panic("there's no ghost there"))
  }

  for _ in 0..2 {
    settle()
    expect paths(tab).size > 17 and lit_on(tab, 1) == ["Two mirrors"]
    expect tab.texts(css(".about p"))[0].starts_with("8 strokes")
    expect tab.texts(css(".complete"))[0] == "Add 7 missing strokes"
    tab.reload()
  }
}

test "a runner-up that was once left as drawn is lit when it's pressed again, and has its ghosts" {
  set_time_limit(120s)
  tab = open_garden()
  as_drawn = paths(tab)
  for label in ["Two mirrors", "Leave as drawn"]
      + each(["Mirror", "Two mirrors"].list(), ["Two mirrors"].list()) {
    tab.click(button_on(1, label))
    settle()
  }

  for _ in 0..2 {
    settle()
    expect lit_on(tab, 1) == ["Two mirrors"]
    expect tab.texts(css(".complete"))[0] == "Add 6 missing strokes"
    tab.type("Evenness", "100")
    expect paths(tab)[1] != as_drawn[1]
    tab.reload()
  }
}

test "a pressed mirror stays lit once a kaleidoscope is the best guess, and that can be pressed" {
  set_time_limit(120s)
  tab = open_lines(upper_wings)
  tab.click(button_on(1, "Mirror"))
  draw_all(tab, lower_wings)
  for _ in 0..2 {
    expect card_texts(tab) == ["Mirror: 4 strokes, very alike"] and ghost_lines(tab).is_empty()
    expect tab.texts(css(".choices button"))
      == ["4-fold kaleidoscope", "Two mirrors", "Mirror", "Leave as drawn"]
    expect lit_on(tab, 1) == ["Mirror"]
    tab.reload()
    settle()
  }

  tab.click(button_on(1, "4-fold kaleidoscope"))
  settle()
  expect card_texts(tab) == ["4-fold kaleidoscope: 4 strokes, very alike"]
  expect ghost_lines(tab).size == 4
}

test "a pressed mirror outlasts the erasing of one pair, and lapses with the last" {
  set_time_limit(120s)
  tab = open_lines(upper_wings + tails)
  expect card_texts(tab) == ["Mirror: 4 strokes, very alike"]
  tab.click(button_on(1, "Mirror"))
  tab.click("Eraser")
  draw_all(tab, [[point(820.0, 180.0)]])
  expect card_texts(tab) == ["Mirror: 2 strokes, very alike"] and lit_on(tab, 1) == ["Mirror"]
  draw_all(tab, [[point(760.0, 450.0)]])
  expect card_texts(tab).is_empty()
}
