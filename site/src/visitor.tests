// What the page tests do to the sheet, and read from it, in the paper's own units.
import json
import test_tabs { BrowserTab, becomes_true, css, open_blank_tab, open_tab, wait }
import ./curve { Point, point }
import ./drawing { Points }
import ./figures { hook, is_about }
import ./steps { work_of }
import ./work { Work }

// Waits for the search to catch up with the drawing, and for any glide to end.
pub fn settle() { wait(1s) }

pub fn open_garden() -> BrowserTab {
  tab = open_tab("/")
  settle()
  tab
}

// A small wing and a large one, on either side of an upright line.
pub const small_wing: List<Point> = [point(620.0, 360.0), point(780.0, 300.0), point(620.0, 480.0)]
pub const large_wing: List<Point> = [point(580.0, 359.0), point(380.0, 284.0), point(580.0, 509.0)]

pub fn open_wings() -> BrowserTab {
  tab = open_blank_sheet()
  draw(tab, small_wing)
  draw(tab, large_wing)
  settle()
  tab
}

pub fn number_in(tab: BrowserTab, selector: Str, attribute: Str) -> F64 {
  tab.attribute(css(selector), attribute)?.to_float() else panic("there's no such number")
}

pub fn points_of(path: Str) -> List<Point> {
  path[1..].split('L').list().map(step => {
    [x, y] = step.words().list().filter_map(word => word.to_float()) else panic("a bad step")
    point(x, y)
  })
}

pub fn open_blank_sheet() -> BrowserTab {
  tab = open_tab("/")
  tab.click("New sheet")
  tab
}

pub fn point_at(tab: BrowserTab, place: Point) { tab.point_at(css(".sheet"), place.x, place.y) }

pub fn draw(tab: BrowserTab, points: [Point]) {
  point_at(tab, points[0])
  tab.pointer_down()
  for place in points[1..] { point_at(tab, place) }
  tab.pointer_up()
}

pub fn draw_all(tab: BrowserTab, lines: [Points]) {
  for line in lines { draw(tab, line) }
  settle()
}

// Returns the path of each stroke in the picture.
pub fn paths(tab: BrowserTab) -> List<Text> {
  List.filled_by(tab.count(css(".picture path")), i => {
    tab.attribute(css(".picture path:nth-of-type({i + 1})"), "d") else panic("a path has no d")
  })
}

// Returns the file that an item of the Save menu gives.
pub fn save(tab: BrowserTab, format: Str) -> List<u8> {
  count = tab.downloads().size
  tab.click("Save")
  tab.click(format)
  expect becomes_true(10s, () => tab.downloads().size > count)
  copy tab.downloads()[count].body
}

pub fn box_around(left: F64, top: F64, right: F64, bottom: F64) -> List<Point> {
  [point(left, top), point(right, top), point(right, bottom), point(left, bottom), point(left, top)]
}

// Opens a wide sheet that has these lines, which is much quicker than drawing them.
pub fn open_lines(lines: [Points]) -> BrowserTab { open_work(work_of(lines)) }

pub fn open_work(work: Work) -> BrowserTab { open_stored(json.encode(work)) }

pub fn open_stored(text: Str) -> BrowserTab {
  tab = open_blank_tab()
  tab.store(:local, "work", text)
  tab.visit("/")
  settle()
  tab
}

// Draws each of these loops or taps with Pick, and makes an object of what they've picked.
pub fn make_object(tab: BrowserTab, gestures: [List<Point>]) {
  tab.click("Pick")
  for gesture in gestures { draw(tab, gesture) }
  tab.click("Make an object")
  settle()
}

pub fn name_kind(tab: BrowserTab, kind: Str) {
  tab.click("Symmetry")
  tab.click(css("[role=menuitemradio]", text: kind))
  settle()
}

// Returns each card's symmetry, and what it says about its strokes.
pub fn card_texts(tab: BrowserTab) -> List<Text> {
  (names, details) = (tab.texts(css(".guess .name")), tab.texts(css(".about p")))
  List.filled_by(names.size, i => "{names[i]}: {details[i]}")
}

// The same, up to the number of strokes, as in "Mirror: 4 strokes".
pub fn card_sizes(tab: BrowserTab) -> List<Text> {
  card_texts(tab).map(card => "{card.cut(',').0}")
}

// Cards are counted from 1, as they are on the page.
pub fn button_on(card: Int, label: Str) -> Text {
  css(".guess:nth-of-type({card}) .choices button", text: label)
}

pub fn lit_on(tab: BrowserTab, card: Int) -> List<Text> {
  tab.texts(css(".guess:nth-of-type({card}) .choices [aria-pressed=true]"))
}

pub fn ghost_lines(tab: BrowserTab) -> List<List<Point>> {
  List.filled_by(tab.count(css(".ghostly")), i => {
    ghost = css(".sheet > :nth-child({i + 1} of .ghostly) .outline path")
    points_of(tab.attribute(ghost, "d") else panic("a ghost has no d"))
  })
}

// Returns where a handle is on the paper.
pub fn grip(tab: BrowserTab, name: Str) -> Point {
  (sheet, box) = (tab.bounding_box(css(".sheet")), tab.bounding_box(css(".grip-{name} circle")))
  point(box.x + box.width / 2.0 - sheet.x, box.y + box.height / 2.0 - sheet.y)
    * (1200.0 / sheet.width)
}

pub fn center_of(tab: BrowserTab, card: Int = 1) -> Point {
  dot = ".sheet > :nth-child({card} of .guide) .center"
  point(number_in(tab, dot, "cx"), number_in(tab, dot, "cy"))
}

pub fn has_ghosts(tab: BrowserTab, expected: [Points]) -> Bool {
  ghosts = ghost_lines(tab)
  ghosts.size == expected.size and expected.all(line => ghosts.any(ghost => is_about(ghost, line)))
}

pub fn open_hook(kind: Str) -> BrowserTab {
  tab = open_lines([hook])
  make_object(tab, [[point(600.0, 280.0)]])
  name_kind(tab, kind)
  tab
}
