import json
import test_tabs { BrowserTab, css, open_blank_tab, open_tab, wait }
import ./curve { Point, point }
import ./figures { lower_wings, ruled, tails, upper_wings }
import ./steps { work_of }
import ./visitor {
  button_on, card_texts, draw, large_wing, lit_on, open_blank_sheet, open_garden, open_lines,
  open_stored, open_wings, paths, point_at, save, settle, small_wing,
}

with test_tabs

const tick: List<Point> = [point(100.0, 100.0), point(150.0, 200.0), point(400.0, 50.0)]
const tick_path = "M100 100L150 200L400 50"

test "a stroke lands where it's drawn, in the chosen ink, and outlasts a reload" {
  tab = open_blank_sheet()
  tab.click("Berry ink")
  tab.click("Pen with fill")
  draw(tab, tick)
  tab.reload()
  expect paths(tab) == [tick_path]
  expect tab.attribute(css(".picture path"), "stroke") == "#c93a6b"
  expect tab.attribute(css(".picture path"), "fill") == "#c93a6b"
}

test "the pen keeps small steps, to a tenth of a unit" {
  tab = open_blank_sheet()
  draw(tab, [point(100.3, 200.7), point(101.5, 200.7), point(101.5, 201.9)])
  expect paths(tab) == ["M100.3 200.7L101.5 200.7L101.5 201.9"]
}

test "Undo goes back 200 steps and no further, and not into an earlier visit" {
  set_time_limit(120s)

  // Wings that are stored, and not drawn, keep these many steps in the quick simulated browser.
  tab = open_lines([copy small_wing, copy large_wing])
  for step in 0..201 {
    label = if step % 2 == 0 { "Leave as drawn" } else { "Mirror" }
    tab.click(button_on(1, label))
  }

  for _ in 0..200 { tab.click("Undo") }
  expect tab.is_disabled("Undo")
  tab.click("Redo")
  tab.reload()
  expect tab.is_disabled("Undo")
}

test "a stroke and a new sheet can each be undone and redone" {
  tab = open_blank_sheet()
  draw(tab, tick)
  draw(tab, [point(700.0, 600.0)])
  tab.click("New sheet")
  tab.click("Replace it")
  expect paths(tab).is_empty()
  tab.click("Undo")
  expect paths(tab) == [tick_path, "M700 600L700 600"]
  tab.press("control+z")
  expect paths(tab) == [tick_path]
  tab.click("Redo")
  tab.press("control+shift+z")
  expect paths(tab).is_empty() and tab.is_disabled("Redo")
}

test "a second finger doesn't join the stroke, and a canceled touch leaves nothing" {
  tab = open_blank_sheet()
  sheet = css(".sheet")
  tab.finger_down(sheet, 50.0, 50.0)
  tab.finger_move(sheet, 90.0, 50.0)
  one_finger = tab.attribute(css(".wet path"), "d")
  tab.finger_down(sheet, 200.0, 200.0, finger: 2)
  tab.finger_move(sheet, 250.0, 200.0, finger: 2)
  tab.finger_up(finger: 2)
  expect one_finger is not none and tab.attribute(css(".wet path"), "d") == one_finger
  tab.cancel_touch()
  expect tab.count(css(".wet path")) == 0 and paths(tab).is_empty()
}

test "two tabs drawing at once keep both strokes, and Undo can't erase the other's" {
  first = open_blank_sheet()
  second = open_tab("/")
  point_at(first, point(900.0, 700.0))
  first.pointer_down()
  draw(second, tick)
  first.pointer_up()
  expect paths(second) == [tick_path, "M900 700L900 700"]
  expect second.is_disabled("Undo")
}

test "a first visit opens on an example, and opening another can be undone" {
  tab = open_tab("/")
  garden = paths(tab)
  expect garden.size == 18
  tab.click("Examples")
  tab.click("Cat and heart")
  expect paths(tab).size == 12
  tab.click("Undo")
  expect paths(tab) == garden
}

test "one click on an example, or on New sheet, doesn't cost a person their drawing" {
  tab = open_wings()
  wings = paths(tab)
  for label in each<List<Text>>(["New sheet"], ["Examples", "Cat and heart"]) { tab.click(label) }
  tab.reload()
  expect paths(tab) == wings
}

test "an example that's been added to is asked about too, and can be kept" {
  tab = open_tab("/")
  draw(tab, tick)
  tab.click("New sheet")
  tab.click("Keep it")
  expect paths(tab).size == 19
}

test "a phone gets tall paper, and the sheet and the slider are both in view" {
  tab = open_blank_tab()
  tab.resize(360, 740)
  tab.visit("/")
  settle()
  expect tab.attribute(css(".sheet"), "viewBox") == "0 0 720 960"
  expect not tab.overflows_horizontally(css("html"))
  slider = tab.bounding_box("Evenness")
  expect slider.y + slider.height <= 740.0 and slider.width >= 140.0
}

test "work that was saved on an earlier visit opens as it was" {
  tab = open_blank_tab()
  points = `[{"x":10.5,"y":20},{"x":300,"y":40.1}]`
  stroke = `{"id":4,"style":{"ink":"fern","is_filled":true},"points":` + points + "}"
  tab.store(
    :local,
    "work",
    `{"drawing":{"paper":"tall","strokes":[` + stroke + `],"next_id":5},"wishes":[]}`,
  )
  tab.visit("/")
  expect paths(tab) == ["M10.5 20L300 40.1"]
  expect tab.attribute(css(".picture path"), "fill") == "#3b8a55"
}

test "a stored wish is obeyed, whether or not it has the symmetry that was pressed" {
  symmetry = `{"kind":{"order":1,"has_mirrors":true},"center":{"x":600,"y":300},"tilt":1.5708}`
  (wish, lit) = each<(Text, Text)>(
    (`{"strokes":[0,1],"choice":"best_guess","latecomers":[],"guide":` + symmetry + "}", "Mirror"),
    (`{"strokes":[0,1],"choice":"best_guess"}`, "4-fold kaleidoscope"),
    (`{"strokes":[0,1,2,3],"choice":{"rival":{"order":2,"has_mirrors":true}}}`, "Two mirrors"),
  )
  drawing = json.encode(ruled(upper_wings + lower_wings))
  tab = open_stored(`{"drawing":` + drawing + `,"wishes":[` + wish + "]}")
  expect card_texts(tab) == ["{lit}: 4 strokes, very alike"] and lit_on(tab, 1) == [lit]
}

test "work is stored under the same names as it was read by" {
  symmetry = `{"kind":{"order":1,"has_mirrors":true},"center":{"x":600.5,"y":300.5},"tilt":1.5}`
  text = `{"drawing":`
    + json.encode(ruled(upper_wings + tails))
    + `,"wishes":[{"strokes":[0],"choice":"best_guess","latecomers":[1],"guide":`
    + symmetry
    + `}],"completions":[{"object":[0],"added":[1]}],"objects":[{"strokes":[2,3],"symmetry":`
    + symmetry
    + `,"is_guide_moved":true,"is_resting":true}]}`
  expect json.encode(json.decode<Work>(text)) == text
}

test "sliding, waiting and saving a picture leave the stored work as it was" {
  tab = open_wings()
  stored = tab.stored(:local, "work") else panic("nothing is stored")
  tab.click("Even out")
  settle()
  for format in ["SVG, for editing", "PNG, for sharing"] { _ = save(tab, format) }
  tab.type("Evenness", "40")
  tab.click("Hide guides and ghosts")
  tab.hide()
  wait(10m)
  expect tab.stored(:local, "work") == stored and tab.stored_keys(:local) == ["work"]
}

test "saved work that can't be read gives way to the example" {
  no_points = `{"drawing":{"paper":"wide","strokes":[{"id":0,"style":{},"points":[]}],"next_id":1}}`
  tab = open_stored(each("nonsense", no_points))
  expect paths(tab).size == 18
}

const unread_notice = "Your saved drawing couldn't be read, so this is the example."

test "a drawing that can't be read is reported until the sheet changes, and its text is kept" {
  tab = open_blank_sheet()
  tab.store(:local, "work", "not a drawing")
  tab.reload()
  wait(10m)
  expect paths(tab).size == 18 and tab.is_visible(unread_notice)
  draw(tab, tick)
  settle()
  expect not tab.is_visible(unread_notice)
  tab.reload()
  settle()
  expect paths(tab)[18..] == [tick_path] and not tab.is_visible(unread_notice)
  expect tab.stored(:local, "work.unread") == "not a drawing"
}

// Returns the text of a drawing that an earlier visit saved.
fn stored_wing() -> Text { json.encode(work_of([copy small_wing])) }

test "whatever is stored, the page shows that drawing or says that it can't, and never both" {
  whole = stored_wing()
  text = each(
    whole,
    "",
    "null",
    "[]",
    whole[..whole.size / 2],
    whole.replace("night", "gold"),
    whole.replace(`"next_id":1`, `"next_id":0`),
  )

  tab = open_blank_tab()
  if each(true, false) {
    tab.store(:local, "work", text)
    tab.visit("/")
  } else {
    // Another tab writes it while this one is open.
    tab.visit("/")
    settle()
    expect not tab.is_visible(unread_notice)
    tab.store(:local, "work", text)
  }

  settle()
  expect (paths(tab).size == 1) == (text == whole)
  expect tab.is_visible(unread_notice) == (text != whole)
}

fn open_unreadable() -> BrowserTab {
  tab = open_stored("not a drawing")
  expect tab.is_visible(unread_notice)
  tab
}

test "the notice outlasts all that leaves the sheet as it is, and then can be dismissed" {
  tab = open_unreadable()
  tab.type("Evenness", "50")
  tab.click("Eraser")
  draw(tab, [point(20.0, 20.0)])
  wait(10m)
  expect tab.is_visible(unread_notice)
  tab.click(each("OK", "Dismiss"))
  settle()
  expect not tab.is_visible(unread_notice)
  expect ["work", "work.unread"].any(key => tab.stored(:local, key) == "not a drawing")
}

test "any change to the sheet ends the notice, even if it can't be saved, and Undo doesn't revive it" {
  tab = open_unreadable()
  tab.set_storage_full(each(false, true))
  tab.click(each("New sheet", "Add 2 missing strokes"))
  settle()
  expect not tab.is_visible(unread_notice)
  tab.click("Undo")
  settle()
  expect not tab.is_visible(unread_notice)
}

test "the notice goes when another tab saves a drawing" {
  tab = open_unreadable()
  tab.store(:local, "work", stored_wing())
  settle()
  expect paths(tab).size == 1 and not tab.is_visible(unread_notice)
}

test "drawing goes on when the browser's storage is full" {
  tab = open_blank_sheet()
  tab.set_storage_full(true)
  draw(tab, tick)
  draw(tab, [point(700.0, 300.0)])
  expect paths(tab) == [tick_path, "M700 300L700 300"]
}

test "clicking about at random breaks nothing" {
  set_time_limit(120s)
  tab = open_garden()
  tab.run_random_steps(60)
  expect tab.is_visible("Best guesses")
}
