import test_tabs
import ./curve { point }
import ./visitor { draw, open_blank_sheet, open_garden, open_wings, paths, save }

with test_tabs

test "the SVG has just the strokes on the sheet, as the slider has them" {
  tab = open_garden()
  tab.type("Evenness", each("0", "65"))
  svg = save(tab, "SVG, for editing").utf8_lossy()
  saved = svg.split_text("<path d=\"").list()[1..].map(rest => "{rest.cut('"').0}")
  expect saved == paths(tab) and saved.size == 18
  expect svg.contains(`stroke="#7a4fc9" fill="#7a4fc9"`)
    and svg.contains(`stroke="#2b2a40" fill="none"`)
  expect tab.downloads()[0].name == "the-mirror-you-implied.svg"
}

test "the PNG is twice the paper's size, and follows the slider" {
  tab = open_wings()
  as_drawn = save(tab, "PNG, for sharing")
  expect as_drawn[1..4] == "PNG".bytes and as_drawn.be32(16) == 2400 and as_drawn.be32(20) == 1600
  tab.type("Evenness", "100")
  expect save(tab, "PNG, for sharing") != as_drawn
  tab.type("Evenness", "0")
  expect save(tab, "PNG, for sharing") == as_drawn
}

test "a dot shows in the PNG" {
  tab = open_wings()
  without_dot = save(tab, "PNG, for sharing")
  draw(tab, [point(100.0, 100.0)])
  expect save(tab, "PNG, for sharing") != without_dot
}

test "an empty sheet can't be saved" { expect open_blank_sheet().is_disabled("Save") }
