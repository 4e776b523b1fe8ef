// What the page tests do to the sheet, and read from it, in the paper's own units.
import test_tabs { BrowserTab, css, open_tab }
import ./curve { Point }

pub fn open_blank_sheet() -> BrowserTab {
  tab = open_tab("/")
  tab.click("New sheet")
  tab
}

pub fn point_at(tab: BrowserTab, place: Point) { tab.point_at(css(".sheet"), place.x, place.y) }

pub fn draw(tab: BrowserTab, points: [Point]) {
  point_at(tab, points[0])
  tab.pointer_down()
  for place in points[1..] { point_at(tab, place) }
  tab.pointer_up()
}

// Returns the path of each stroke in the picture.
pub fn paths(tab: BrowserTab) -> List<Text> {
  List.filled_by(tab.count(css(".picture path")), i => {
    tab.attribute(css(".picture path:nth-of-type({i + 1})"), "d") else panic("a path has no d")
  })
}
