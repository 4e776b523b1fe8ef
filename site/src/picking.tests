import test_tabs { BrowserTab, css }
import ./curve { point }
import ./visitor { box_around, draw, open_garden, open_wings, paths, point_at, points_of, settle }

with test_tabs

const flower_box = box_around(700.0, 80.0, 1150.0, 540.0)

fn highlighted(tab: BrowserTab) -> List<Text> {
  List.filled_by(tab.count(css(".picked")), i => {
    tab.attribute(css(".sheet > :nth-child({i + 1} of .picked)"), "d") else panic("it has no d")
  })
}

fn status(tab: BrowserTab) -> List<Text> { tab.texts(css(".pick-bar p")) }

fn pick_flower() -> BrowserTab {
  tab = open_garden()
  tab.click("Pick")
  draw(tab, flower_box)
  tab
}

test "a loop picks the flower but not its stem, a tap picks or unpicks that, and nothing changes" {
  tab = pick_flower()
  strokes = paths(tab)
  expect highlighted(tab) == strokes[12..17] and status(tab) == ["5 strokes picked"]
  stem = points_of(strokes[10])
  draw(tab, [stem[stem.size - 1]])
  expect highlighted(tab) == [strokes[10]] + strokes[12..17] and status(tab) == ["6 strokes picked"]
  draw(tab, [stem[stem.size - 1]])
  expect status(tab) == ["5 strokes picked"]

  // This is on a ghost.
  draw(tab, [point(868.0, 390.0)])
  settle()
  expect paths(tab) == strokes and strokes.size == 18 and status(tab) == ["5 strokes picked"]
  expect tab.is_disabled("Undo") and tab.stored(:local, "work") is none
}

test "a second loop picks just what's inside it" {
  tab = pick_flower()
  draw(tab, box_around(30.0, 580.0, 450.0, 790.0))
  expect highlighted(tab) == paths(tab)[17..] and status(tab) == ["1 stroke picked"]
}

test "Escape, Cancel, another tool, an ink or another drawing drops the pick" {
  set_time_limit(120s)
  tab = pick_flower()
  step = each("escape", "Cancel", "Eraser", "Lake ink", "Add 1 missing stroke")
  if step == "escape" { tab.press(step) } else { tab.click(step) }
  expect highlighted(tab).is_empty()
  tab.click("Pick")
  expect status(tab) == ["Draw a loop around some strokes, or tap them."]
}

test "a loop is shown as it's drawn, and picks nothing after Escape" {
  tab = open_garden()
  tab.click("Pick")
  point_at(tab, flower_box[0])
  tab.pointer_down()
  for corner in flower_box[1..] { point_at(tab, corner) }
  expect tab.count(css(".loop")) == 1
  tab.press("escape")
  tab.pointer_up()
  expect tab.count(css(".loop, .picked")) == 0
}

test "a loop goes by where the slider shows a stroke" {
  tab = open_wings()
  tab.click("Pick")

  // The large wing's tip was drawn at (380, 284), and is evened to about (390, 292).
  for (ease, count) in [("0", 0), ("100", 1)] {
    tab.type("Evenness", ease)
    draw(tab, box_around(385.0, 250.0, 595.0, 550.0))
    expect highlighted(tab) == paths(tab)[1..1 + count]
  }
}
