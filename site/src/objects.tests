import json
import ./curve { point }
import ./drawing { Points, Style }
import ./figures { dash, unfinished_sun }
import ./placing { best_place, first_symmetry }
import ./steps { press, work_of }
import ./symmetry { Kind, kaleidoscope, mirror, turn }
import ./wishes { is_left_as_drawn }
import ./work { Work }

const pinwheel = Symmetry { kind: turn(4), center: point(600.0, 400.0) }
const fold = Symmetry { kind: mirror, center: point(100.0, 200.0), tilt: 1.0 }

// Returns five dashes, of which the first three are an object.
fn five_dashes() -> Work {
  var work = Work.blank(:wide)
  for i in 0..5 {
    work.draw(Style {}, dash((100.0 * F64(i), 50.0), (100.0 * F64(i), 90.0)))
  }

  work.make_object(work.drawing.strokes[..3].list(), pinwheel)
  work
}

fn strokes_and_symmetries(work: Work) -> List<(List<StrokeId>, Symmetry)> {
  work.objects.map(object => (copy object.strokes, object.symmetry))
}

test "a new object takes its strokes from an older one, which keeps its symmetry or goes" {
  var work = five_dashes()
  strokes = copy work.drawing.strokes
  work.make_object(strokes[2..4], fold)
  expect strokes_and_symmetries(work) == [([0, 1], pinwheel), ([2, 3], fold)]
  work.make_object(strokes[..2], fold)
  expect strokes_and_symmetries(work) == [([2, 3], fold), ([0, 1], fold)]
}

test "erasing takes a stroke out, a stroke that traces no ghost stays out, and an empty object goes" {
  var work = five_dashes()
  work.erase([1, 4])
  work.draw(Style {}, dash((0.0, 50.0), (0.0, 95.0)))
  expect strokes_and_symmetries(work) == [([0, 2], pinwheel)]
  work.erase([0, 2])
  expect work.objects.is_empty()
}

test "an object's strokes can be changed, and the same ones again change nothing" {
  var work = five_dashes()
  strokes = copy work.drawing.strokes
  work.make_object(strokes[4..], fold)
  before = copy work
  work.change_strokes(before.objects[0], strokes[..3].reversed())
  expect work == before
  work.change_strokes(before.objects[0], strokes[2..])
  expect strokes_and_symmetries(work) == [([2, 3, 4], pinwheel)]
}

test "a named kind takes its own place, until the guide has been moved" {
  var work = five_dashes()
  object = copy work.objects[0]
  work.name_symmetry(object, fold)
  expect work.objects[0].symmetry == fold
  work.move_guide(object, point(5.0, 6.0), 0.5)
  work.name_symmetry(object, pinwheel)
  expect work.objects[0].symmetry == Symmetry { kind: turn(4), center: point(5.0, 6.0), tilt: 0.5 }
}

test "strokes that were left as drawn stay so when they're released, until they're picked again" {
  var work = five_dashes()
  (object, strokes) = (copy work.objects[0], copy work.drawing.strokes)
  work.set_left_as_drawn(object, true)
  work.change_strokes(object, [])
  expect work.objects.is_empty()
  expect [0, 1, 2, 3].filter(id => is_left_as_drawn(work.wishes, id)) == [0, 1, 2]
  work.make_object(strokes[..1], fold)
  expect [0, 1, 2, 3].filter(id => is_left_as_drawn(work.wishes, id)) == [1, 2]
}

test "a pick or a card that's left over from another drawing changes nothing" {
  var work = five_dashes()
  before = copy work
  stranger = Stroke { id: 4, style: Style {}, points: dash((1.0, 1.0), (2.0, 2.0)) }
  gone = OwnObject { strokes: [0, 1], symmetry: fold }
  work.make_object([stranger], fold)
  work.change_strokes(gone, [])
  work.name_symmetry(gone, fold)
  work.move_guide(gone, point(5.0, 6.0), 0.5)
  work.set_left_as_drawn(gone, true)
  expect work == before
}

test "stored objects are read back, unless one is empty, shares a stroke or has a missing one" {
  var work = five_dashes()
  work.make_object(work.drawing.strokes[4..].list(), fold)
  stored = json.encode(work)
  expect json.try_decode<Work>(stored) == work
  for bad in ["[]", "[2]", "[5]"] {
    expect json.try_decode<Work>(stored.replace(`"strokes":[4]`, `"strokes":` + bad)) is none
  }
}

type Step =
  | draw(line: List<(u8, u8)>)
  | erase(mask: u16)
  | make(mask: u16)
  | change(card: u8, mask: u16)
  | name(card: u8, kind: Kind)
  | drag(card: u8, x: u8, y: u8)
  | leave_as_drawn(card: u8)
  | accept(ghost: u8)
  | trace(ghost: u8, slip: (i8, i8))

type Steps = List<Step> where it.size <= 12

fn masked(work: Work, mask: u16) -> List<Stroke> {
  work.drawing.strokes.filter(stroke => (mask >> (stroke.id % 16)) & 1 == 1)
}

// Returns the strokes of the object that the new one joined, if any. That object has lost nothing,
// and the stroke has a partner in it.
fn draw_on(edit work: Work, points: Points) -> List<StrokeId> {
  (before, id) = (copy work, work.drawing.next_id)
  work.draw(Style {}, points, shown: before.interpret())
  expect without_strokes(work.objects, [id]) == before.objects
  group = copy work.interpret().grouping.groups.first_where(it => it.own is not none and it.has(id))
    else return []
  expect group.partnered().has(id) and not group.is_left_as_drawn
  group.ids()
}

// Takes the step as the page would, and returns the ids of the strokes that it was about.
fn take_step(edit work: Work, step: Step) -> List<StrokeId> {
  before = copy work
  match step {
    :draw(line) => {
      points = line.map(((x, y)) => point(400.0 + F64(x), 300.0 + F64(y)))
      draw_on(edit work, Points.of(points[..min(points.size, 4)].list()) else return [])
    }
    :trace(at, (x, y)) => {
      ghosts = before.interpret().ghosts
      ghost = ghosts.get(at % max(ghosts.size, 1)) else return []
      draw_on(edit work, ghost.points.map(p => p + point(F64(x), F64(y)) / 4.0))
    }
    :erase(mask) => {
      ids = masked(before, mask).map(stroke => stroke.id)
      work.erase(ids)
      ids
    }
    :make(mask) => {
      picked = masked(before, mask)
      if not picked.is_empty() { work.make_object(picked, first_symmetry(picked)) }
      picked.map(stroke => stroke.id)
    }
    :accept(at) => {
      ghosts = before.interpret().ghosts
      ghost = ghosts.get(at % max(ghosts.size, 1)) else return []
      work.accept(ghost)
      [ghost.source.id]
    }
    :change(card, _) | :name(card, _) | :drag(card, _, _) | :leave_as_drawn(card) => {
      object = before.objects.get(card % max(before.objects.size, 1)) else return []
      match step {
        :change(_, mask) => {
          work.change_strokes(object, masked(before, mask))
          return object.strokes + masked(before, mask).map(stroke => stroke.id)
        }
        :name(_, kind) =>
          work.name_symmetry(object, best_place(object.strokes_among(before.drawing.strokes), kind))
        :drag(_, x, y) => work.move_guide(object, point(400.0 + F64(x), 300.0 + F64(y)), F64(x))
        else => work.set_left_as_drawn(object, not object.is_left_as_drawn)
      }

      copy object.strokes
    }
  }
}

test "whatever is done to other strokes, an object and its evening stay the same" (steps: Steps) {
  set_time_limit(120s)
  var work = five_dashes()
  work.draw(Style {}, [point(500.0, 400.0)])
  work.make_object(work.drawing.strokes[3..].list(), fold)
  for step in steps {
    (before, earlier) = (copy work, work.interpret())
    touched = take_step(edit work, step)
    expect json.try_decode<Work>(json.encode(work)) == work

    reading = work.interpret()
    for group in earlier.grouping.groups {
      if group.own is none or group.ids().any(id => touched.has(id)) { continue }
      expect reading.grouping.groups.has(group)
    }

    own = reading.grouping.groups.filter(group => group.own is not none)
    expect own.map(group => group.ids().sorted()).sorted()
      == work.objects.map(object => copy object.strokes).sorted()
    expect reading.grouping.picture(work.drawing.strokes, 60)
      .all(stroke => stroke.points.all(p => p.is_finite()))

    // The page shows the earlier reading, brought up to date, until the search has caught up.
    meanwhile = earlier.with_objects(work.drawing, work.objects)
    expect meanwhile.grouping.groups.filter(group => group.own is not none) == own
    expect meanwhile.ghosts.all(
      ghost => meanwhile.grouping.groups[ghost.group].founders() == ghost.founders
    )
    expect before.drawing.strokes.all(
      stroke => work.drawing.strokes.has(stroke) or step is :erase(_)
    )
  }
}

test "a stroke that's too long to even can be an object, and stays as drawn with no ghost" {
  var work = Work.blank(:wide)
  work.draw(Style {}, List.filled_by(200, i => point(100.0 + 200.0 * F64(i % 2), 100.0 + F64(i))))
  strokes = copy work.drawing.strokes
  work.make_object(strokes, first_symmetry(strokes))
  work.move_guide(copy work.objects[0], point(600.0, 400.0), 0.0)
  reading = work.interpret()
  expect reading.grouping.picture(strokes, 100) == strokes and reading.ghosts.is_empty()
}

test "the ghosts that were added to a chosen sun are searched again once it's picked away" {
  var work = work_of(unfinished_sun())
  press(edit work, 0, "4-fold kaleidoscope")
  work.accept_all(work.interpret().ghosts)
  work.make_object(work.drawing.strokes[1..5].list(), fold)
  expect work.interpret().grouping.groups.any(group => group.has(7) and group.has(8))
}
