// Tracing a ghost with the pen, on the page.
import test_tabs { BrowserTab, css, open_tab }
import ./curve { Point, distance, distance_to, middle, path_data, point }
import ./drawing { Ink }
import ./figures { half_butterfly, hook, mirrored, other_hooks, paper_middle, through, upper_wings }
import ./steps { object_of }
import ./symmetry { Symmetry, turn }
import ./visitor {
  box_around, card_texts, center_of, draw, draw_all, ghost_lines, grip, has_ghosts, make_object,
  name_kind, open_garden, open_hook, open_lines, open_work, paths, point_at, points_of, settle,
}

with test_tabs

const second_hook = through([(662, 403), (785, 398), (752, 466)])
const third_hook = through([(543, 553), (598, 584), (603, 461)])
const fourth_hook = through([(538, 398), (417, 403), (447, 338)])

const just_the_hook = "4-fold turn: Yours 1 stroke, 1 has no partner"

fn open_pinwheel() -> BrowserTab {
  tab = open_hook("4-fold turn")
  draw(tab, [grip(tab, "center"), paper_middle])
  tab.click("Pen")
  settle()
  expect has_ghosts(tab, other_hooks)
  tab
}

fn slide_to(tab: BrowserTab, ease: Int) {
  tab.type("Evenness", "{ease}")
  settle()
}

fn is_along(line: [Point], other: [Point]) -> Bool {
  line.all(p => distance_to(other, p) <= 1.0) and other.all(p => distance_to(line, p) <= 1.0)
}

test "a traced hook joins, is as drawn at zero, and is evened at 100" {
  set_time_limit(120s)
  tab = open_pinwheel()
  draw_all(tab, [second_hook])
  expect card_texts(tab) == ["4-fold turn: Yours 2 strokes, very alike"]
  expect ghost_lines(tab).size == 2 and center_of(tab) == paper_middle
  expect tab.attribute("Pen", "aria-pressed") == "true"
  expect paths(tab) == [path_data(hook), path_data(second_hook)]
  slide_to(tab, 100)
  [first, second] = paths(tab).map(points_of) else panic("not two strokes")
  expect is_along(second, first.map(p => point(1000.0 - p.y, p.x - 200.0)))
}

test "drawing a stroke and its joining are one step of Undo, and outlast a reload" {
  set_time_limit(120s)
  tab = open_pinwheel()
  draw_all(tab, [second_hook])
  tab.click("Undo")
  settle()
  expect paths(tab).size == 1
    and card_texts(tab) == [just_the_hook]
    and has_ghosts(tab, other_hooks)
  tab.click("Redo")
  tab.reload()
  settle()
  expect card_texts(tab) == ["4-fold turn: Yours 2 strokes, very alike"]
    and ghost_lines(tab).size == 2
}

test "a traced stroke may run backward, and keeps its own ink and fill" {
  set_time_limit(120s)
  tab = open_pinwheel()
  draw_all(tab, [second_hook])
  tab.click("Pen with fill")
  tab.click("Berry ink")
  draw_all(tab, [third_hook])
  expect card_texts(tab) == ["4-fold turn: Yours 3 strokes, very alike"]
  for ease in [0, 50, 100] {
    slide_to(tab, ease)
    for part in ["stroke", "fill"] {
      expect tab.attribute(css(".picture path:nth-of-type(3)"), part) == "{Ink.berry.color}"
    }
  }

  draw_all(tab, [fourth_hook])
  expect card_texts(tab) == ["4-fold turn: Yours 4 strokes, very alike"] and has_ghosts(tab, [])
}

test "a line across a ghost, a stub, and a second line along the hook stay out" {
  set_time_limit(120s)
  tab = open_pinwheel()
  draw_all(tab, [
    through([(720, 330), (720, 480)]),
    through([(600, 460), (600, 500)]),
    through([(603, 342), (603, 222), (662, 253)]),
  ])
  expect paths(tab).size == 4
    and card_texts(tab) == [just_the_hook]
    and has_ghosts(tab, other_hooks)
}

test "nothing joins while ghosts are hidden, or joins an object that's left as drawn" {
  set_time_limit(120s)
  tab = open_pinwheel()
  tab.click("Hide guides and ghosts")
  draw_all(tab, other_hooks[..1])
  tab.click("Show guides and ghosts")
  settle()
  expect card_texts(tab) == [just_the_hook]
  tab.click("Leave as drawn")
  draw_all(tab, other_hooks[1..2])
  tab.click("Leave as drawn")
  settle()
  expect card_texts(tab) == [just_the_hook] and has_ghosts(tab, other_hooks[2..])
}

test "naming a kind and moving a guide pull in no stroke" {
  set_time_limit(120s)
  tab = open_lines([hook, other_hooks[0]])
  make_object(tab, [[point(600.0, 280.0)]])
  name_kind(tab, "4-fold turn")
  draw(tab, [grip(tab, "center"), paper_middle])
  settle()
  expect card_texts(tab) == [just_the_hook] and has_ghosts(tab, other_hooks[1..])
}

test "tracing one wing leaves the other as drawn" {
  set_time_limit(120s)
  tab = open_lines(half_butterfly)
  make_object(tab, [box_around(560.0, 120.0, 880.0, 620.0)])
  name_kind(tab, "Mirror")
  draw(tab, [grip(tab, "center"), paper_middle])
  draw(tab, [grip(tab, "lines"), point(600.0, 150.0)])
  tab.click("Pen")
  draw_all(tab, [through([(578, 343), (385, 176), (405, 314), (562, 378)])])
  expect card_texts(tab) == ["Mirror: Yours 3 strokes, 1 has no partner"]
    and ghost_lines(tab).size == 1
  slide_to(tab, 100)
  expect paths(tab)[1] == path_data(half_butterfly[1])
  expect paths(tab)[0] != path_data(half_butterfly[0])
}

// Follows the ghost whose middle is nearest to this place, through every fourth of its points.
fn follow_ghost(tab: BrowserTab, place: Point) {
  ghost = ghost_lines(tab).min_by(line => distance(middle(line), place).ordered_bits())
    else panic("there's no ghost")
  draw_all(tab, [
    List.filled_by(ghost.size.ceil_div(4), i => ghost[4 * i]) + [ghost[ghost.size - 1]],
  ])
}

test "a traced petal joins the flower that's yours, and a traced spot is left to the search" {
  set_time_limit(120s)
  tab = open_garden()
  make_object(tab, [box_around(700.0, 80.0, 1150.0, 540.0)])
  tab.click("Pen")
  follow_ghost(tab, point(868.0, 390.0))
  expect card_texts(tab)[1] == "6-fold kaleidoscope: Yours 6 strokes, very alike"
  expect tab.texts(css(".guess:nth-of-type(2) .complete")) == ["Add 1 missing stroke"]
  follow_ghost(tab, point(454.0, 430.0))
  expect card_texts(tab)[0].starts_with("Mirror: 11 strokes") and paths(tab).size == 20
}

test "ghosts can be traced one after another at any setting, with no wait for the search" {
  set_time_limit(120s)
  tab = open_pinwheel()
  slide_to(tab, each(0, 100))
  for line in [second_hook, other_hooks[0], third_hook, fourth_hook] { draw(tab, line) }
  expect card_texts(tab) == ["4-fold turn: Yours 4 strokes, very alike"] and paths(tab).size == 5
}

test "a stroke goes by the ghosts as the pen lifts, though another tab has changed them meanwhile" {
  set_time_limit(120s)
  tab = open_pinwheel()
  other = open_tab("/")
  settle()
  point_at(tab, second_hook[0])
  tab.pointer_down()
  for place in second_hook[1..] { point_at(tab, place) }
  is_same_ghost = each(true, false)
  draw_all(other, [if is_same_ghost { other_hooks[0] } else { third_hook }])
  tab.pointer_up()
  settle()
  expected = "4-fold turn: Yours {if is_same_ghost { 2 } else { 3 }} strokes, very alike"
  expect card_texts(tab) == [expected] and card_texts(other) == [expected] and paths(tab).size == 3
}

test "a kind that's named for a large object stands, though a ghost is traced while it's placed" {
  set_time_limit(120s)
  dots = List.filled_by(12, i => through([(100.0 + 30.0 * F64(i), 700.0)]))
  tab = open_work(object_of([hook] + dots, Symmetry { kind: turn(4), center: paper_middle }))
  tab.click("Symmetry")
  tab.click(css("[role=menuitemradio]", text: "Half turn"))
  draw(tab, second_hook)
  expect card_texts(tab)[0].starts_with("4-fold turn: Yours 14 strokes")
  settle()
  expect card_texts(tab)[0].starts_with("Half turn: Yours 14 strokes")
}

test "the panel says that a ghost can be traced, as long as one is shown" {
  tab = open_garden()
  hint = css("aside > p:last-child")
  slider = "Use the slider to even the partners out."
  expect tab.texts(hint) == ["{slider} Tap a dotted ghost to add it, or trace it."]
  tab.click("Pick")
  expect tab.texts(hint) == ["{slider} With a pen, tap a dotted ghost to add it, or trace it."]
  tab.click("Hide guides and ghosts")
  expect tab.texts(hint) == [slider]
}

test "a stroke that traces both an object's ghost and the search's joins the object" {
  set_time_limit(120s)
  spot = through([(700, 300), (740, 270), (735, 300)])
  tab = open_lines(upper_wings + [spot, through([(500, 700), (540, 730), (535, 700)])])
  make_object(tab, [[point(540.0, 730.0)]])
  name_kind(tab, "Half turn")
  draw_all(tab, [[grip(tab, "center"), point(500.0, 500.0)]])
  expect ghost_lines(tab) == [mirrored(spot), mirrored(spot)]
  expect tab.texts(css(".complete")) == ["Add 1 missing stroke", "Add 1 missing stroke"]
  tab.click("Pen")
  draw_all(tab, [mirrored(spot)])
  expect card_texts(tab)
    == ["Mirror: 2 strokes, very alike", "Half turn: Yours 2 strokes, very alike"]
  expect ghost_lines(tab).is_empty()
}
