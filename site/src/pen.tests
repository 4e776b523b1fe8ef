import test_tabs { BrowserTab, css, open_tab, wait }
import ./curve { encloses }
import ./examples { Example }
import ./reading { interpret }
import ./visitor { draw, open_garden, open_wings, paths, point_at, points_of, settle }

with test_tabs

// The garden's flower is at (920, 300), and these are inside its two missing petals.
const right_petal = point(975.0, 395.0)
const left_petal = point(865.0, 395.0)

fn ghost_count(tab: BrowserTab) -> Int { tab.count(css(".ghostly")) }

test "a tap on a ghost adds just that stroke, as it was shown, and Undo takes it back" {
  tab = open_garden()
  before = paths(tab)
  point_at(tab, right_petal)
  shown = tab.attribute(css(".hovered .outline path"), "d") else panic("no ghost is lit")
  draw(tab, [right_petal, right_petal + point(2.0, 2.0)])
  settle()
  expect paths(tab) == before + [shown] and ghost_count(tab) == 2
  expect tab.attribute(css(".picture path:last-of-type"), "stroke") == "#c93a6b"
  tab.click("Undo")
  settle()
  expect paths(tab) == before and ghost_count(tab) == 3
}

test "hovering, sliding, waiting and reloading add no ghost" {
  tab = open_garden()
  before = paths(tab)
  point_at(tab, right_petal)
  tab.click("Even out")
  wait(1m)
  expect paths(tab).size == 18
  tab.reload()
  settle()
  expect paths(tab) == before and ghost_count(tab) == 3
}

test "a line that starts on a ghost is drawn, even if it comes back, and the ghost isn't added" {
  tab = open_garden()
  draw(tab, [right_petal, point(1150.0, 700.0), right_petal])
  expect paths(tab)[18..] == ["M975 395L1150 700L975 395"]
}

test "a tap may wobble by six of the screen's pixels, whatever size the sheet is" {
  (window_width, wobble) = (each(1280, 500), each(5.0, 7.0))
  tab = open_garden()
  tab.resize(window_width, 800)
  pixel = 1200.0 / tab.bounding_box(css(".sheet")).width
  draw(tab, [right_petal, right_petal + point(0.6, -0.8) * wobble * pixel, right_petal])
  added = points_of(paths(tab)[18])
  expect if wobble < 6.0 { added.size > 50 } else { added.size == 3 }
}

test "a tap adds the ghost that's under it, and only once the pen is lifted" {
  tab = open_garden()
  petal = each(right_petal, left_petal)
  point_at(tab, petal)
  tab.pointer_down()
  expect paths(tab).size == 18
  tab.pointer_up()
  expect paths(tab).size == 19 and encloses(points_of(paths(tab)[18]), petal)
}

test "a line that ends on a ghost doesn't add it" {
  tab = open_garden()
  draw(tab, [point(1150.0, 700.0), right_petal])
  expect paths(tab)[18..] == ["M1150 700L975 395"]
}

test "a right click on the sheet adds nothing" {
  tab = open_garden()
  tab.right_click(css(".sheet"))
  expect paths(tab).size == 18
}

test "a touch on a ghost that's canceled adds nothing" {
  tab = open_garden()
  tab.finger_down(css(".sheet"), right_petal.x, right_petal.y)
  tab.cancel_touch()
  settle()
  expect paths(tab).size == 18
}

test "two ghosts can be tapped before the search has caught up" {
  tab = open_garden()
  for petal in [right_petal, left_petal] { draw(tab, [petal]) }
  settle()
  expect paths(tab).size == 20 and ghost_count(tab) == 1
}

test "a double tap on a ghost adds it once, and leaves no dot" {
  tab = open_garden()
  draw(tab, [right_petal])
  wait(150ms)
  draw(tab, [right_petal])
  settle()
  expect paths(tab).size == 19
  draw(tab, [right_petal])
  expect paths(tab)[19..] == ["M975 395L975 395"]
}

// Opens an example, and returns where its ghosts' plus signs are.
fn open_example(tab: BrowserTab, example: Example) -> List<Point> {
  tab.click("Examples")
  tab.click(example.label)
  settle()
  interpret(example.draw(:wide)).ghosts.map(ghost => ghost.plus)
}

test "on a large screen, a tap just inside the rim of a plus sign adds its ghost" {
  tab = open_tab("/")
  tab.resize(2560, 1440)
  whisker = open_example(tab, :cat)[0]
  draw(tab, [whisker + point(4.0, 10.0)])
  expect points_of(paths(tab)[12]).size > 2
}

test "a double tap where two ghosts cross adds just one" {
  tab = open_tab("/")
  plus = open_example(tab, :weather)[0]
  count = paths(tab).size
  draw(tab, [plus])
  wait(150ms)
  draw(tab, [plus])
  expect paths(tab).size == count + 1
}

test "a quick second tap adds nothing in the same place, and counts as usual anywhere else" {
  set_time_limit(120s)
  tab = open_tab("/")
  pluses = open_example(tab, each(Example.all))
  count = paths(tab).size
  for plus in pluses {
    draw(tab, [plus])
    wait(150ms)
    draw(tab, [plus + point(4.0, -3.0)])
    expect paths(tab).size == count + 1
    draw(tab, [point(30.0, 30.0)])
    expect paths(tab)[count + 1..] == ["M30 30L30 30"]
    for _ in 0..2 { tab.click("Undo") }
    settle()
  }
}

test "one quick sweep of the eraser takes every stroke that it crosses, as one step" {
  tab = open_wings()
  draw(tab, [point(100.0, 700.0), point(200.0, 700.0)])
  before = paths(tab)
  tab.click("Eraser")
  draw(tab, [point(300.0, 400.0), point(900.0, 400.0)])
  expect paths(tab) == ["M100 700L200 700"]
  draw(tab, [point(900.0, 700.0)])
  tab.click("Undo")
  expect paths(tab) == before
}

test "the eraser accepts no ghost, and choosing an ink goes back to the pen" {
  tab = open_garden()
  tab.click("Eraser")
  draw(tab, [right_petal])
  expect paths(tab).size == 18 and tab.is_disabled("Undo")
  tab.click("Lake ink")
  expect tab.attribute("Pen", "aria-pressed") == "true"
}

test "an erasure is dropped if another tab replaces the drawing meanwhile" {
  tab = open_wings()
  other = open_tab("/")
  tab.click("Eraser")
  point_at(tab, point(780.0, 300.0))
  tab.pointer_down()
  other.click("Examples")
  other.click("Cat and heart")
  other.click("Replace it")
  settle()
  tab.pointer_up()
  expect paths(tab).size == 12
}

test "the eraser takes a stroke where the slider shows it, and not where it was drawn" {
  tab = open_wings()
  tab.type("Evenness", "100")
  tab.click("Eraser")

  // The large wing's tip was drawn at (380, 284), and is shown at about (390, 292).
  draw(tab, [point(374.0, 279.0)])
  expect paths(tab).size == 2
  draw(tab, [point(391.0, 293.0)])
  expect paths(tab).size == 1
}
