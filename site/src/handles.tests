import json
import test_tabs { BrowserTab, css, open_blank_tab }
import ./drawing { Points }
import ./figures { half_butterfly, hook, mirrored, other_hooks, paper_middle }
import ./steps { work_of }
import ./symmetry { Kind, mirror, turn }
import ./visitor {
  box_around, card_texts, center_of, draw, ghost_lines, grip, has_ghosts, make_object, name_kind,
  number_in, open_hook, open_lines, paths, point_at, settle,
}

fn object_at(center: Point, kind: Kind, tilt: F64) -> OwnObject {
  OwnObject { strokes: [0], symmetry: Symmetry { kind, center, tilt } }
}

test "the mirror lines snap to upright or level within 3 degrees, and not beyond" {
  handle = Handle {
    object: object_at(paper_middle, mirror, 1.0),
    grip: :lines,
    place: paper_middle,
  }

  (square, off) = (each(-90.0, 0.0, 90.0, 180.0), each(-3.1, -2.9, 2.9, 3.1, 45.0))
  (center, tilt) =
    handle.dragged_to(paper_middle + direction((square + off).to_radians()) * 200.0, :wide)
  expected = if off.abs() < 3.0 { square } else { square + off }
  expect center == paper_middle
    and distance(direction(tilt), direction(expected.to_radians())) < 1e-9
}

test "a guide can be dragged to the paper's edge, and no further" {
  handle = Handle {
    object: object_at(paper_middle, mirror, 1.0),
    grip: :center,
    place: paper_middle,
  }

  expect handle.dragged_to(point(-50.0, 900.0), :wide) == (point(0.0, 800.0), 1.0)
}

type Few = Int where 1 <= it <= 4

test "every handle is on the paper and can be grabbed, even if guides share a place or lie off it" (
  paper: Paper,
  kind: Kind,
  center: (u8, u8),
  tilt: u8,
  count: Few,
  is_phone: Bool,
) {
  pixel = paper.width / (if is_phone { 336.0 } else { 900.0 })
  place = point(F64(center.0), F64(center.1)) * 6.0 - 100.0
  handles = handles_for(List.filled(count, object_at(place, kind, F64(tilt))), paper, pixel)
  expect handles.size == (if kind.has_mirrors { 2 * count } else { count })
  for handle in handles {
    expect paper.has(handle.place - 12.0 * pixel) and paper.has(handle.place + 12.0 * pixel)
    expect handles.count(other => distance(other.place, handle.place) < 28.0 * pixel) == 1
    expect handle_at(handles, handle.place + point(8.0, 8.0) * pixel, pixel) == handle
  }
}

const other_half: List<Points> = half_butterfly.map(mirrored)

test "half a butterfly is completed in the mirror that's put beside it" with test_tabs {
  set_time_limit(120s)
  tab = open_lines(half_butterfly)
  as_drawn = paths(tab)
  expect card_texts(tab).is_empty()
  make_object(tab, [box_around(560.0, 120.0, 880.0, 620.0)])
  name_kind(tab, "Mirror")
  draw(tab, [grip(tab, "center"), paper_middle])
  draw(tab, [grip(tab, "lines"), point(800.0, 200.0)])
  expect not has_ghosts(tab, other_half)
  draw(tab, [grip(tab, "lines"), point(608.0, 150.0)])
  tab.type("Evenness", "100")
  settle()
  expect has_ghosts(tab, other_half) and paths(tab) == as_drawn
  expect card_texts(tab) == ["Mirror: Yours 2 strokes, 2 have no partner"]
  tab.click("Add 2 missing strokes")
  settle()
  expect card_texts(tab) == ["Mirror: Yours 4 strokes, very alike"] and has_ghosts(tab, [])
  for end in ["x1", "x2"] {
    expect number_in(tab, ".guide line", end).is_near(600.0, 0.01)
  }
}

fn open_four_fold_hook() -> BrowserTab {
  tab = open_hook("6-fold turn")
  draw(tab, [grip(tab, "center"), point(700.0, 500.0), point(500.0, 450.0), paper_middle])
  expect ghost_lines(tab).size == 5 and tab.count(css(".handle")) == 1
  name_kind(tab, "4-fold turn")
  tab
}

test "a center that was dragged stays when another kind is named, and the drag is one step"
    with test_tabs {
  set_time_limit(120s)
  tab = open_four_fold_hook()
  expect center_of(tab) == paper_middle and has_ghosts(tab, other_hooks)
  tab.click("Undo")
  expect center_of(tab) == paper_middle and ghost_lines(tab).size == 5
  tab.click("Undo")
  expect center_of(tab) == point(630.0, 280.0) and card_texts(tab)[0].starts_with("6-fold turn")
}

test "a stroke that was left out joins when it's picked, and the object lasts as long as it has one"
    with test_tabs {
  set_time_limit(120s)
  tab = open_four_fold_hook()
  tab.click("Pen")
  expect tab.count(css(".handle")) == 0
  tab.click("Hide guides and ghosts")
  draw(tab, other_hooks[0])
  tab.click("Show guides and ghosts")
  settle()
  expect card_texts(tab) == ["4-fold turn: Yours 1 stroke, 1 has no partner"]
  expect has_ghosts(tab, other_hooks[1..])
  tab.click("Change strokes")
  draw(tab, [point(720.0, 400.0)])
  tab.click("Done")
  expect card_texts(tab) == ["4-fold turn: Yours 2 strokes, very alike"]

  tab.click("Eraser")
  draw(tab, [point(600.0, 280.0)])
  tab.reload()
  settle()
  expect card_texts(tab) == ["4-fold turn: Yours 1 stroke, 1 has no partner"]
    and center_of(tab) == paper_middle
  expect has_ghosts(tab, [hook] + other_hooks[1..])
  tab.click("Eraser")
  draw(tab, [point(720.0, 400.0)])
  expect card_texts(tab).is_empty()
}

test "an object that loses two hooks to a new one keeps its symmetry and its center"
    with test_tabs {
  set_time_limit(120s)
  tab = open_four_fold_hook()
  tab.click("Add 3 missing strokes")
  make_object(tab, [[point(600.0, 280.0)], [point(600.0, 520.0)]])

  // The search has no guess for two hooks that are so far apart.
  expect card_texts(tab)
    == ["Mirror: Yours 2 strokes, 2 have no partner", "4-fold turn: Yours 2 strokes, very alike"]
  expect center_of(tab, card: 2) == paper_middle
  expect tab.count(css(".guess:nth-of-type(2) .complete")) == 0
  tab.click("Undo")
  expect card_texts(tab) == ["4-fold turn: Yours 4 strokes, very alike"]
}

test "the ghosts follow a drag, which changes nothing if it's called off" with test_tabs {
  set_time_limit(120s)
  tab = open_hook("4-fold turn")
  (stored, ghosts) = (tab.stored(:local, "work"), ghost_lines(tab))
  point_at(tab, grip(tab, "center"))
  tab.pointer_down()
  point_at(tab, paper_middle)
  expect has_ghosts(tab, other_hooks) and tab.stored(:local, "work") == stored
  tab.press("escape")
  tab.pointer_up()
  expect ghost_lines(tab) == ghosts and tab.stored(:local, "work") == stored
}

test "a tap on a handle picks the stroke under it, and a hidden handle can't be dragged"
    with test_tabs {
  set_time_limit(120s)
  tab = open_hook("4-fold turn")
  draw(tab, [grip(tab, "center"), point(600.0, 300.0)])
  stored = tab.stored(:local, "work")
  draw(tab, [point(601.0, 301.0), point(602.0, 302.0)])
  expect tab.is_visible("1 stroke picked")
  tab.click("Hide guides and ghosts")
  draw(tab, [point(600.0, 300.0), paper_middle])
  expect tab.count(css(".handle")) == 0 and tab.stored(:local, "work") == stored
}

test "a drag keeps the kind that another tab has named meanwhile" with test_tabs {
  set_time_limit(120s)
  tab = open_hook("6-fold turn")
  other = test_tabs.open_tab("/")
  settle()
  point_at(tab, grip(tab, "center"))
  tab.pointer_down()
  point_at(tab, paper_middle)
  name_kind(other, "4-fold turn")
  tab.pointer_up()
  settle()
  expect has_ghosts(tab, other_hooks) and has_ghosts(other, other_hooks)
}

test "on a phone the handles are at least 24 pixels across, and a finger drags them"
    with test_tabs {
  set_time_limit(120s)
  var work = work_of(half_butterfly)
  work.make_object(copy work.drawing.strokes, object_at(point(700.0, 300.0), mirror, 0.5).symmetry)
  tab = open_blank_tab()
  tab.add_touch_screen()
  tab.store(:local, "work", json.encode(work))
  tab.visit("/")
  settle()
  tab.tap("Pick")
  tab.resize(390, 800)
  for (name, goal) in [("center", paper_middle), ("lines", point(605.0, 100.0))] {
    expect tab.bounding_box(css(".grip-{name} circle")).width >= 24.0
    tab.finger_down(css(".sheet"), grip(tab, name).x, grip(tab, name).y)
    tab.finger_move(css(".sheet"), goal.x, goal.y)
    tab.finger_up()
  }

  expect has_ghosts(tab, other_half) and not tab.overflows_horizontally(css("html"))
}
