// The objects that the person has picked out. Unlike a wish, one names its strokes exactly, and the
// search has no say in it.
import json { Json }
import ./curve { Point }
import ./drawing { Stroke, StrokeId }
import ./symmetry { Symmetry }

// `symmetry` has the kind that was named, in the place where it fits best or where its guide was
// dragged. No stroke is in two objects, so an object is known by its strokes.
pub data OwnObject {
  strokes: List<StrokeId>,
  symmetry: Symmetry,
  is_guide_moved: Bool = false,
  is_left_as_drawn: Bool = false,
}

pub OwnObject is Json { is_left_as_drawn as "is_resting" }

pub fn OwnObject.strokes_among(self, strokes: [Stroke]) -> List<Stroke> {
  strokes.filter(stroke => @strokes.has(stroke.id))
}

pub fn OwnObject.with_guide_moved(self, center: Point, tilt: F64) -> OwnObject {
  OwnObject { ..self, symmetry: Symmetry { ..@symmetry, center, tilt }, is_guide_moved: true }
}

pub fn is_owned(objects: [OwnObject], id: StrokeId) -> Bool {
  objects.any(object => object.strokes.has(id))
}

pub spec fn strokes_left(strokes: [Stroke], objects: [OwnObject]) -> [Stroke] {
  strokes.filter(stroke => not is_owned(objects, stroke.id))
}

pub spec fn share_no_stroke(objects: [OwnObject]) -> Bool {
  every later in 0..objects.size {
    every earlier in 0..later {
      every id in objects[earlier].strokes { not objects[later].strokes.has(id) }
    }
  }
}

// Whether it's that object less these strokes, with the same symmetry and settings.
pub spec fn OwnObject.is_rest_of(self, before: OwnObject, ids: [StrokeId]) -> Bool {
  @strokes == before.strokes.filter(id => not ids.has(id))
    and identical(@symmetry, before.symmetry)
    and @is_guide_moved == before.is_guide_moved
    and @is_left_as_drawn == before.is_left_as_drawn
}

// Whether every object that has other strokes than these is still there, and has lost just these.
pub spec fn loses_only(before: [OwnObject], after: [OwnObject], ids: [StrokeId]) -> Bool {
  every object in before {
    (every id in object.strokes { ids.has(id) })
      or (any kept in after { kept.is_rest_of(object, ids) })
  }
}

// Whether every object is still in its place, and is just as it was unless it has these strokes.
pub spec fn changes_only(before: [OwnObject], after: [OwnObject], strokes: [StrokeId]) -> Bool {
  after.size == before.size
    and (every i, object in before {
      after[i].strokes == object.strokes
        and (object.strokes == strokes or identical(after[i], object))
    })
}

// Each object keeps its other strokes and its symmetry, and goes if it has no strokes.
pub fn without_strokes(objects: [OwnObject], ids: [StrokeId]) -> List<OwnObject> {
  claim loses_only(objects, result, ids)
  claim every kept in result {
    kept.strokes.size > 0 and (any object in objects { kept.is_rest_of(object, ids) })
  }

  claim if share_no_stroke(objects) { share_no_stroke(result) }

  objects
    .map(object => OwnObject { ..object, strokes: object.strokes.filter(id => not ids.has(id)) })
    .filter(object => not object.strokes.is_empty())
}
