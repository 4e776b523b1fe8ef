import json
import ./curve { point }
import ./drawing { Style }
import ./figures { dash }
import ./symmetry { mirror, turn }
import ./wishes { is_left_as_drawn }
import ./work { Work }

const pinwheel = Symmetry { kind: turn(4), center: point(600.0, 400.0) }
const fold = Symmetry { kind: mirror, center: point(100.0, 200.0), tilt: 1.0 }

// Returns five dashes, of which the first three are an object.
fn five_dashes() -> Work {
  var work = Work.blank(:wide)
  for i in 0..5 {
    work.draw(Style {}, dash((100.0 * F64(i), 50.0), (100.0 * F64(i), 90.0)))
  }

  work.make_object(work.drawing.strokes[..3].list(), pinwheel)
  work
}

fn summary(work: Work) -> List<(List<StrokeId>, Symmetry)> {
  work.objects.map(object => (copy object.strokes, object.symmetry))
}

test "a new object takes its strokes from an older one, which keeps its symmetry or goes" {
  var work = five_dashes()
  strokes = copy work.drawing.strokes
  work.make_object(strokes[2..4], fold)
  expect summary(work) == [([0, 1], pinwheel), ([2, 3], fold)]
  work.make_object(strokes[..2], fold)
  expect summary(work) == [([2, 3], fold), ([0, 1], fold)]
}

test "erasing takes a stroke out, drawing puts none in, and an object with no strokes goes" {
  var work = five_dashes()
  work.erase([1, 4])
  work.draw(Style {}, dash((0.0, 50.0), (0.0, 95.0)))
  expect summary(work) == [([0, 2], pinwheel)]
  work.erase([0, 2])
  expect work.objects.is_empty()
}

test "an object's strokes can be changed, and the same ones again change nothing" {
  var work = five_dashes()
  strokes = copy work.drawing.strokes
  work.make_object(strokes[4..], fold)
  before = copy work
  work.change_strokes(before.objects[0], strokes[..3].reversed())
  expect work == before
  work.change_strokes(before.objects[0], strokes[2..])
  expect summary(work) == [([2, 3, 4], pinwheel)]
}

test "a named kind takes its own place, until the guide has been moved" {
  var work = five_dashes()
  object = copy work.objects[0]
  work.name_symmetry(object, fold)
  expect work.objects[0].symmetry == fold
  work.move_guide(object, point(5.0, 6.0), 0.5)
  work.name_symmetry(object, pinwheel)
  expect work.objects[0].symmetry == Symmetry { kind: turn(4), center: point(5.0, 6.0), tilt: 0.5 }
}

test "strokes that were left as drawn stay so when they're released, until they're picked again" {
  var work = five_dashes()
  (object, strokes) = (copy work.objects[0], copy work.drawing.strokes)
  work.set_resting(object, true)
  work.change_strokes(object, [])
  expect work.objects.is_empty()
  expect [0, 1, 2, 3].filter(id => is_left_as_drawn(work.wishes, id)) == [0, 1, 2]
  work.make_object(strokes[..1], fold)
  expect [0, 1, 2, 3].filter(id => is_left_as_drawn(work.wishes, id)) == [1, 2]
}

test "a pick or a card that's left over from another drawing changes nothing" {
  var work = five_dashes()
  before = copy work
  stranger = Stroke { id: 4, style: Style {}, points: dash((1.0, 1.0), (2.0, 2.0)) }
  gone = OwnObject { strokes: [0, 1], symmetry: fold }
  work.make_object([stranger], fold)
  work.change_strokes(gone, [])
  work.name_symmetry(gone, fold)
  work.move_guide(gone, point(5.0, 6.0), 0.5)
  work.set_resting(gone, true)
  expect work == before
}

test "stored objects are read back, unless one is empty, shares a stroke or has a missing one" {
  var work = five_dashes()
  work.make_object(work.drawing.strokes[4..].list(), fold)
  stored = json.encode(work)
  expect json.try_decode<Work>(stored) == work
  for bad in ["[]", "[2]", "[5]"] {
    expect json.try_decode<Work>(stored.replace(`"strokes":[4]`, `"strokes":` + bad)) is none
  }
}
