import test_tabs { BrowserTab, css }
import ./bitmap { Bitmap, Color }
import ./curve { Point, length, point, resample }
import ./figures { area_of, large_leaf, right_leaf }
import ./visitor {
  button_on, card_texts, draw, open_blank_sheet, open_garden, open_wings, paths, points_of, save,
  settle,
}

with test_tabs

test "the SVG has just the strokes on the sheet, as the slider has them" {
  tab = open_garden()
  tab.type("Evenness", each("0", "65"))
  svg = save(tab, "SVG, for editing").utf8_lossy()
  saved = svg.split_text("<path d=\"").list()[1..].map(rest => "{rest.cut('"').0}")
  expect saved == paths(tab) and saved.size == 18
  expect svg.contains(`stroke="#7a4fc9" fill="#7a4fc9"`)
    and svg.contains(`stroke="#2b2a40" fill="none"`)
  for i, path in saved {
    shown = css(".picture path:nth-of-type({i + 1})")
    [ink, fill] =
      ["stroke", "fill"].filter_map(name => tab.attribute(shown, name)) else panic("no colors")
    expect svg.contains("<path d=\"{path}\" stroke=\"{ink}\" fill=\"{fill}\"/>")
  }

  expect tab.downloads()[0].name == "the-mirror-you-implied.svg"
}

test "the SVG has the paper, the line's width and the fill's strength, and nothing else" {
  tab = open_blank_sheet()
  tab.click("Pen with fill")
  draw(tab, [point(100.0, 100.0), point(400.0, 100.0), point(400.0, 400.0)])
  expect save(tab, "SVG, for editing").utf8_lossy() == """
    <svg xmlns="http://www.w3.org/2000/svg" viewBox="0 0 1200 800">
    <rect width="100%" height="100%" fill="#fffdf8"/>
    <g stroke-width="4.5" stroke-linecap="round" stroke-linejoin="round" fill-opacity="0.2">
    <path d="M100 100L400 100L400 400" stroke="#2b2a40" fill="#2b2a40"/>
    </g>
    </svg>
    """
}

test "a picture that's saved just after Leave as drawn has that figure as drawn" {
  tab = open_wings()
  as_drawn = save(tab, "SVG, for editing").utf8_lossy()
  tab.type("Evenness", "100")
  tab.click("Leave as drawn")
  expect save(tab, "SVG, for editing").utf8_lossy() == as_drawn
}

type Change = erase | accept | runner_up | leave_as_drawn | example | reload

test "whatever has just changed, Save gives what it would once the search has caught up" {
  set_time_limit(120s)
  (change, format) = (each(Change.all), each("SVG, for editing", "PNG, for sharing"))
  tab = open_garden()
  match change {
    :erase => {
      tab.click("Eraser")
      draw(tab, [point(1000.0, 240.0), point(1000.0, 350.0)])
    }
    :accept => tab.click("Add 2 missing strokes")
    :runner_up => tab.click("6-fold turn")
    :leave_as_drawn => tab.click(button_on(1, "Leave as drawn"))
    :example => for label in ["Examples", "Cat and heart"] { tab.click(label) }
    :reload => tab.reload()
  }

  tab.type("Evenness", "100")
  at_once = save(tab, format)
  settle()
  expect at_once == save(tab, format)
}

test "the PNG is twice the paper's size, and follows the slider" {
  tab = open_wings()
  as_drawn = save(tab, "PNG, for sharing")
  expect as_drawn[1..4] == "PNG".bytes and as_drawn.be32(16) == 2400 and as_drawn.be32(20) == 1600
  tab.type("Evenness", "100")
  expect save(tab, "PNG, for sharing") != as_drawn
  tab.type("Evenness", "0")
  expect save(tab, "PNG, for sharing") == as_drawn
}

fn saved_bitmap(tab: BrowserTab) -> Bitmap { Bitmap(save(tab, "PNG, for sharing")) }

fn pixel_at(place: Point) -> (Int, Int) {
  ((place.x * 2.0).to_int_clamped(0, 9999), (place.y * 2.0).to_int_clamped(0, 9999))
}

fn color_on(image: Bitmap, place: Point) -> Color {
  (x, y) = pixel_at(place)
  image.color_at(x, y)
}

const bare_paper: Color = [0xff, 0xfd, 0xf8, 255]
const night: Color = [0x2b, 0x2a, 0x40, 255]
const berry: Color = [0xc9, 0x3a, 0x6b, 255]
const lake: Color = [0x24, 0x79, 0xb5, 255]

test "the PNG has each stroke's ink, width and fill, with later strokes on top" {
  set_time_limit(120s)
  tab = open_blank_sheet()
  draw(tab, [point(1000.0, 700.0)])
  tab.click("Berry ink")
  tab.click("Pen with fill")
  draw(tab, [point(100.0, 100.0), point(400.0, 100.0), point(400.0, 400.0)])
  tab.click("Lake ink")
  tab.click("Pen")
  draw(tab, [point(350.0, 200.0), point(900.0, 200.0), point(900.0, 600.0)])
  image = saved_bitmap(tab)
  expect color_on(image, point(1000.0, 700.0)) == night
  expect color_on(image, point(250.0, 100.0)) == berry
  expect color_on(image, point(400.0, 200.0)) == lake

  // A line is 4.5 units wide, so this one covers eight rows of pixels, and half of two more.
  across = List.filled_by(20, i => image.color_at(1400, 390 + i))
  expect across.count(it => it == lake) == 8 and across.count(it => it == bare_paper) == 10

  // A fill is one part ink to four parts paper, give or take the canvas's rounding.
  wash = color_on(image, point(330.0, 150.0))
  for channel, expected in [244, 214, 220, 255] { expect (wash[channel] - expected).abs() <= 1 }
  for outside in [point(800.0, 300.0), point(150.0, 350.0), point(0.0, 0.0), point(1199.5, 799.5)] {
    expect color_on(image, outside) == bare_paper
  }
}

// Returns a place for each pixel along the path.
fn places_along(path: Str) -> List<Point> {
  points = points_of(path)
  resample(points, (2.0 * length(points)).to_int_clamped(2, 9999))
}

// Counts the pixels that have some ink, but are more than 7 pixels from all of the paths.
fn count_stray_ink(image: Bitmap, lines: [Text]) -> Int {
  var is_near = List.filled(image.width * image.height, false), strays = 0
  for (x, y) in lines.flat_map(line => places_along(line)).map(pixel_at) {
    for row in y - 7..=y + 7 {
      is_near[row * image.width + x - 7..row * image.width + x + 8].fill(true)
    }
  }

  for at, is_excused in is_near {
    if not is_excused and image.color_at(at % image.width, at / image.width) != bare_paper {
      strays += 1
    }
  }

  strays
}

test "the PNG has ink all along the sheet's strokes and nowhere else, so no ghost or guide" {
  set_time_limit(120s)
  tab = open_wings()
  draw(tab, [point(640.0, 380.0), point(680.0, 360.0), point(650.0, 410.0)])
  settle()
  tab.type("Evenness", each("0", "100"))
  expect tab.count(css(".ghostly")) == 1 and tab.count(css(".guide")) == 1
  image = saved_bitmap(tab)
  for path in paths(tab) {
    expect places_along(path).all(place => color_on(image, place) == night)
  }

  expect count_stray_ink(image, paths(tab)) == 0

  // The spot is as large as its ghost, so this shows that a ghost would have been counted.
  expect count_stray_ink(image, paths(tab)[..2]) > 1000
}

test "tall paper is saved whole" {
  set_time_limit(120s)
  tab = open_garden()
  tab.resize(360, 740)
  tab.click("New sheet")
  draw(tab, [point(360.0, 880.0), point(360.0, 940.0)])
  image = saved_bitmap(tab)
  expect (image.width, image.height) == (1440, 1920)
  expect color_on(image, point(360.0, 920.0)) == night and image.color_at(1439, 1919) == bare_paper
  expect save(tab, "SVG, for editing").contains(`viewBox="0 0 720 960"`)
}

test "a dot shows in the PNG" {
  tab = open_wings()
  without_dot = save(tab, "PNG, for sharing")
  draw(tab, [point(100.0, 100.0)])
  expect save(tab, "PNG, for sharing") != without_dot
}

test "an empty sheet can't be saved" { expect open_blank_sheet().is_disabled("Save") }

test "the SVG has both blades of two leaves that were drawn clockwise" {
  tab = open_blank_sheet()
  for leaf in [right_leaf, large_leaf] { draw(tab, leaf) }
  settle()
  expect card_texts(tab) == ["Mirror: 2 strokes, very alike"]
  tab.type("Evenness", "100")
  svg = save(tab, "SVG, for editing").utf8_lossy()
  areas = svg.split_text("<path d=\"").list()[1..].map(rest => area_of(points_of(rest.cut('"').0)))
  expect areas.size == 2 and areas.all(area => 4800.0 < area < 5940.0)
}
