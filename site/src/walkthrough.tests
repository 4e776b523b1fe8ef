// The walk through a drawing that README.md gives, step for step.
import test_tabs { css, role }
import ./curve { middle }
import ./figures { upper_wings }
import ./visitor { card_sizes, draw_all, ghost_lines, open_garden, paths, save, settle }

with test_tabs

test "the example is evened, completed and saved, and then a drawing of one's own gets a card" {
  set_time_limit(120s)
  tab = open_garden()
  as_drawn = paths(tab)
  expect card_sizes(tab) == ["Mirror: 9 strokes", "6-fold kaleidoscope: 5 strokes"]

  tab.hover(role(:heading, "1 Mirror"))
  expect tab.count(css(".halo")) == 9

  tab.click("Even out")
  settle()
  expect tab.value("Evenness") == "100" and paths(tab).count(path => as_drawn.has(path)) == 4

  tab.click("Add 2 missing strokes")
  settle()
  [spot] = ghost_lines(tab) else panic("there isn't just one ghost")
  draw_all(tab, [[middle(spot)]])
  expect card_sizes(tab) == ["Mirror: 11 strokes", "6-fold kaleidoscope: 7 strokes"]

  expect save(tab, "PNG, for sharing")[1..4] == "PNG".bytes
  tab.click("As drawn")
  settle()
  expect paths(tab)[..18] == as_drawn and paths(tab).size == 21

  tab.click("New sheet")
  tab.click("Replace it")
  draw_all(tab, upper_wings)
  expect card_sizes(tab) == ["Mirror: 2 strokes"]
}
