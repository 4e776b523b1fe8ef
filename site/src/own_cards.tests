// Making an object, and what its card does.
import json
import random
import test_tabs { BrowserTab, css, open_blank_tab }
import ./curve { direction, length, path_data, point }
import ./drawing { Points }
import ./figures { four_rays, hook, house, lower_wings, mirrored, tails, through, upper_wings }
import ./steps { lines_at, work_of }
import ./visitor {
  box_around, button_on, card_sizes, card_texts, draw, ghost_lines, lit_on, make_object, name_kind,
  open_garden, open_lines, paths, points_of, save, settle,
}

with test_tabs

const whole_sheet = box_around(5.0, 5.0, 1195.0, 795.0)

fn evened_paths(tab: BrowserTab) -> List<Text> {
  tab.type("Evenness", "100")
  settle()
  paths(tab)
}

test "the flower becomes an object with the same symmetry and ghosts, and the butterfly stays" {
  tab = open_garden()
  butterfly = tab.texts(css(".guess"))[0]
  make_object(tab, [box_around(700.0, 80.0, 1150.0, 540.0)])
  expect tab.count(css(".picked")) == 0
  for _ in 0..2 {
    expect card_texts(tab)[1..] == ["6-fold kaleidoscope: Yours 5 strokes, very alike"]
    expect tab.texts(css(".complete")) == ["Add 1 missing stroke", "Add 2 missing strokes"]
    expect tab.texts(css(".guess"))[0] == butterfly and paths(tab).size == 18
    tab.reload()
    settle()
  }
}

test "a card offers every kind, and the one that's named stands however badly it fits" {
  tab = open_lines([hook])
  make_object(tab, [[copy hook[0]]])
  expect card_texts(tab) == ["Mirror: Yours 1 stroke, 1 has no partner"]
  tab.click("Symmetry")
  kinds = tab.texts(css("[role=menuitemradio]"))
  expect kinds.size == 23 and kinds[..3] == ["Mirror", "Two mirrors", "Half turn"]
  for order in 3..=12 {
    expect kinds.has("{order}-fold turn") and kinds.has("{order}-fold kaleidoscope")
  }

  tab.press("escape")
  name_kind(tab, "11-fold turn")
  expect card_texts(tab) == ["11-fold turn: Yours 1 stroke, 1 has no partner"]
  tab.click("Undo")
  expect card_texts(tab) == ["Mirror: Yours 1 stroke, 1 has no partner"]
  tab.click("Undo")
  expect card_texts(tab).is_empty() and tab.is_disabled("Undo")
}

const upper_pair: List<Points> = [
  through([(520, 200), (680, 140), (520, 320)]),
  through([(480, 200), (310, 135), (480, 325)]),
]

const lower_pair: List<Points> = [
  through([(525, 420), (615, 500), (585, 640), (545, 640)]),
  through([(485, 420), (390, 500), (425, 645), (465, 640)]),
]

const lower_box = box_around(350.0, 380.0, 680.0, 700.0)

fn evened_alone(lines: [Points]) -> List<Text> {
  lines_at(work_of(lines), 100).map(line => path_data(line))
}

test "a pair that's made an object is evened as if alone, until it's released" {
  set_time_limit(120s)
  tab = open_lines(upper_pair + lower_pair)
  as_drawn = paths(tab)
  expect card_sizes(tab) == ["Mirror: 4 strokes"]
  make_object(tab, [lower_box])
  expect card_sizes(tab) == ["Mirror: 2 strokes", "Mirror: Yours 2 strokes"]
  expect evened_paths(tab) == evened_alone(upper_pair) + evened_alone(lower_pair)
  tab.click(css(".guess:nth-of-type(1) button", text: "Leave as drawn"))
  settle()
  expect paths(tab) == as_drawn[..2] + evened_alone(lower_pair)
  tab.click("Undo")
  tab.click("Release")
  settle()
  expect card_sizes(tab) == ["Mirror: 4 strokes"]
}

test "an object's strokes move though their old group was left as drawn, and the others don't" {
  set_time_limit(120s)
  tab = open_lines(upper_pair + lower_pair)
  as_drawn = paths(tab)
  tab.click("Leave as drawn")
  make_object(tab, [lower_box])
  expect evened_paths(tab) == as_drawn[..2] + evened_alone(lower_pair)

  leave_it = css(".guess:nth-of-type(2) button", text: "Leave as drawn")
  tab.click(leave_it)
  tab.reload()
  expect evened_paths(tab) == as_drawn and tab.attribute(leave_it, "aria-pressed") == "true"
  if each(true, false) { tab.click(leave_it) } else { name_kind(tab, "Mirror") }
  settle()
  expect paths(tab)[..2] == as_drawn[..2] and paths(tab)[2] != as_drawn[2]
}

test "changing an object's strokes can be canceled, and is dropped if the object is undone" {
  set_time_limit(120s)
  tab = open_lines(upper_pair + lower_pair)
  make_object(tab, [lower_box])
  stored = tab.stored(:local, "work")
  tab.click("Pen")
  for way_out in ["Cancel", "Undo"] {
    tab.click("Change strokes")
    draw(tab, [point(680.0, 140.0)])
    expect tab.is_visible("3 strokes picked") and tab.is_visible("Done")
    expect tab.stored(:local, "work") == stored
    tab.click(way_out)
    expect tab.count(css(".picked")) == 0 and not tab.is_visible("Done")
  }
}

test "four bare rays are evened as a kaleidoscope, and a saved picture has nothing else" {
  set_time_limit(120s)
  tab = open_lines(four_rays)
  (as_drawn, svg) = (paths(tab), save(tab, "SVG, for editing"))
  expect card_texts(tab).is_empty()
  make_object(tab, [whole_sheet])
  name_kind(tab, "4-fold kaleidoscope")
  expect card_sizes(tab) == ["4-fold kaleidoscope: Yours 4 strokes"] and ghost_lines(tab).is_empty()
  expect evened_paths(tab).all(ray => length(points_of(ray)).is_near(75.0, 0.5))
  tab.type("Evenness", "0")
  expect paths(tab) == as_drawn
  draw(tab, whole_sheet)
  expect tab.count(css(".picked")) == 4 and save(tab, "SVG, for editing") == svg
}

// Returns thirty blades that are rooted between these two places, and are under 45 units tall.
fn blades(seed: Int, left: F64, right: F64) -> List<Points> {
  var dice = random.new(seed)
  List.filled_by(30, _ => {
    root = point(left + (right - left) * dice.float(), 690.0 + 15.0 * dice.float())
    [
      root,
      root + direction((-115.0 + 50.0 * dice.float()).to_radians()) * (30.0 + 15.0 * dice.float()),
    ]
  })
}

const house_box = box_around(400.0, 250.0, 810.0, 682.0)

test "a house that's picked out of its grass is evened as with no grass, however much more is drawn" {
  set_time_limit(120s)
  tab = open_lines(house + blades(1, 350.0, 850.0))
  make_object(tab, [house_box])
  expect card_sizes(tab)[0] == "Mirror: Yours 5 strokes"
  expect evened_paths(tab)[..5] == evened_alone(house)
  tab.click("Pen")
  for blade in blades(2, 440.0, 770.0) { draw(tab, blade) }
  settle()
  expect paths(tab).size == 65 and paths(tab)[..5] == evened_alone(house)
  expect card_sizes(tab)[0] == "Mirror: Yours 5 strokes"
}

test "a house can be picked and made an object by touch on a phone" {
  set_time_limit(120s)
  tab = open_blank_tab()
  tab.add_touch_screen()
  tab.resize(390, 800)
  tab.store(:local, "work", json.encode(work_of(house + blades(1, 350.0, 850.0))))
  tab.visit("/")
  settle()
  (tool, ink) = (tab.bounding_box("Pick"), tab.bounding_box("Violet ink"))
  expect tool.width >= 24.0 and ink.y < tool.y + tool.height
  tab.tap("Pick")
  tab.finger_down(css(".sheet"), house_box[0].x, house_box[0].y)
  for corner in house_box[1..] { tab.finger_move(css(".sheet"), corner.x, corner.y) }
  tab.finger_up()
  expect tab.is_visible("5 strokes picked") and not tab.overflows_horizontally(css("html"))
  tab.tap("Make an object")
  settle()
  expect card_sizes(tab)[0] == "Mirror: Yours 5 strokes"
    and not tab.overflows_horizontally(css("html"))
  tab.tap("Symmetry")
  tab.tap(css("[role=menuitemradio]", text: "12-fold kaleidoscope"))
  expect card_sizes(tab)[0] == "12-fold kaleidoscope: Yours 5 strokes"
  expect not tab.overflows_horizontally(css("html"))
}

test "a large object takes a moment to make, and Undo or another tab's new sheet calls it off" {
  set_time_limit(120s)
  tab = open_lines(house + blades(1, 350.0, 850.0))
  tab.click("Pick")
  draw(tab, whole_sheet)
  tab.click("Make an object")
  expect tab.is_visible("Placing the guide…")
  meanwhile = each("nothing", "Undo", "another tab")
  if meanwhile == "Undo" { tab.click("Undo") }
  if meanwhile == "another tab" { tab.store(:local, "work", json.encode(work_of([hook]))) }
  settle()
  expect tab.count(css(".badge")) == (if meanwhile == "nothing" { 1 } else { 0 })
  expect tab.is_disabled("Undo") == (meanwhile != "nothing")
}

test "a pressed symmetry keeps the strokes that an object leaves it, and gets back those released" {
  set_time_limit(120s)
  tab = open_lines(upper_wings + lower_wings)
  tab.click(button_on(1, "Two mirrors"))
  make_object(tab, [box_around(350.0, 150.0, 850.0, 400.0)])
  expect card_sizes(tab) == ["Mirror: Yours 2 strokes", "Two mirrors: 2 strokes"]
  tab.click("Release")
  settle()
  expect card_sizes(tab) == ["Two mirrors: 4 strokes"] and lit_on(tab, 1) == ["Two mirrors"]
}

test "two squares get no card from the search, but are partners in an object" {
  set_time_limit(120s)
  square = through([(640, 360), (720, 360), (720, 440), (640, 440), (640, 360)])
  tab = open_lines([square, mirrored(square)])
  expect card_texts(tab).is_empty() and ghost_lines(tab).is_empty()
  make_object(tab, [whole_sheet])
  expect card_texts(tab) == ["Mirror: Yours 2 strokes, very alike"] and ghost_lines(tab).is_empty()
}

test "Done with nothing picked releases the object, and one Undo brings it back" {
  set_time_limit(120s)
  tab = open_lines([hook])
  make_object(tab, [[point(600.0, 280.0)]])
  tab.click("Change strokes")
  draw(tab, [point(600.0, 280.0)])
  expect tab.is_visible("0 strokes picked")
  tab.click("Done")
  settle()
  expect card_texts(tab).is_empty() and paths(tab) == [path_data(hook)]
  tab.click("Undo")
  expect card_sizes(tab) == ["Mirror: Yours 1 stroke"]
}

test "pointing at an object's card lights each stroke that has no partner in a color of its own" {
  set_time_limit(120s)
  tab = open_lines(upper_wings + [tails[0], through([(900, 600), (960, 640), (910, 700)])])
  make_object(tab, [whole_sheet])
  expect card_texts(tab) == ["Mirror: Yours 4 strokes, 2 have no partner"]
  tab.hover(css(".guess .name"))
  halos = List.filled_by(4, i => css(".sheet > :nth-child({i + 1} of .halo)"))
  expect halos.filter_map(halo => tab.attribute(halo, "d")) == paths(tab)
  expect halos.filter_map(halo => tab.attribute(halo, "class"))
    == ["halo family-0", "halo family-0", "halo family-3", "halo family-4"]
}
