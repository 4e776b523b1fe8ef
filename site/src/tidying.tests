import test_tabs { css, wait }
import ./curve { point }
import ./visitor {
  draw, large_wing, number_in, open_blank_sheet, open_garden, open_wings, paths, points_of, settle,
  small_wing,
}

with test_tabs

const wings_as_drawn: List<Text> = ["M620 360L780 300L620 480", "M580 359L380 284L580 509"]

test "two wings get a mirror line, and stay as drawn until the slider moves" {
  tab = open_wings()
  expect number_in(tab, ".guide line", "x1").is_near(590.0, 1.0)
  expect number_in(tab, ".guide line", "x2").is_near(590.0, 1.0)
  expect paths(tab) == wings_as_drawn
}

test "the slider moves the wings' tips in proportion, and zero restores them exactly" {
  tab = open_wings()

  // The tips are 190 and 210 from the line, so they meet at 200.
  for (ease, right, left) in [(50, 785.0, 385.0), (100, 790.0, 390.0)] {
    tab.type("Evenness", "{ease}")
    [small, large] = paths(tab).map(path => points_of(path).map(p => p.x)) else panic("not two")
    expect (small.max() else 0.0).is_near(right, 2.5) and (large.min() else 0.0).is_near(left, 2.5)
    expect tab.texts(css("output")) == ["{ease}%"]
  }

  tab.type("Evenness", "0")
  expect paths(tab) == wings_as_drawn
}

test "a stroke whose partner is undone goes back to how it was drawn" {
  tab = open_wings()
  tab.type("Evenness", "100")
  tab.click("Undo")
  settle()
  expect paths(tab) == wings_as_drawn[..1] and tab.count(css(".guide")) == 0
}

test "drawing while the slider is up doesn't bake the evening in" {
  tab = open_wings()
  tab.type("Evenness", "100")
  draw(tab, [point(60.0, 60.0), point(90.0, 70.0)])
  settle()
  expect paths(tab)[2] == "M60 60L90 70"
  tab.type("Evenness", "0")
  expect paths(tab) == wings_as_drawn + ["M60 60L90 70"]
}

test "the buttons glide to each end, and taking the slider stops a glide" {
  tab = open_garden()
  as_drawn = paths(tab)
  tab.click("Even out")
  settle()
  expect tab.value("Evenness") == "100"
  expect paths(tab).count(path => as_drawn.has(path)) == 4
  tab.click("As drawn")
  settle()
  expect paths(tab) == as_drawn
  tab.click("Even out")
  wait(200ms)
  tab.type("Evenness", "30")
  settle()
  expect tab.value("Evenness") == "30"
}

test "the garden has a mirror line for the butterfly, and six and a center for the flower" {
  tab = open_garden()
  expect tab.texts(css(".guide text")) == ["1", "2"] and tab.count(css(".guide line")) == 7
  expect number_in(tab, ".guide .center", "cx").is_near(920.0, 12.0)
  expect number_in(tab, ".guide .center", "cy").is_near(300.0, 12.0)
}

test "with the slider up, a new partner glides into place" {
  tab = open_blank_sheet()
  tab.type("Evenness", "100")
  draw(tab, small_wing)
  draw(tab, large_wing)
  wait(250ms)
  on_the_way = paths(tab)
  settle()
  expect on_the_way != wings_as_drawn and on_the_way != paths(tab)
}

test "zero is exact even while a new partner is gliding" {
  tab = open_blank_sheet()
  tab.type("Evenness", "100")
  draw(tab, small_wing)
  draw(tab, large_wing)
  wait(250ms)
  expect paths(tab) != wings_as_drawn
  tab.type("Evenness", "0")
  always(() => paths(tab) == wings_as_drawn, () => wait(300ms))
}

test "hidden ghosts can't be tapped, and come back with the guides" {
  tab = open_garden()
  tab.click("Hide guides and ghosts")
  expect tab.count(css(".guide, .ghostly")) == 0
  draw(tab, [point(975.0, 395.0)])
  expect paths(tab)[18..] == ["M975 395L975 395"]
  tab.click("Undo")
  tab.click("Show guides and ghosts")
  settle()
  expect tab.count(css(".guide")) == 2 and tab.count(css(".ghostly")) == 3
}
