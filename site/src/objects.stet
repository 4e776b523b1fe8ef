// The objects that the person has picked out. Unlike a wish, one names its strokes exactly, and the
// search has no say in it.
import json { Json }
import ./curve { Point }
import ./drawing { Stroke, StrokeId }
import ./symmetry { Symmetry }

// `symmetry` has the kind that was named, and the place of its guide. No stroke is in two objects,
// so an object is known by its strokes.
pub data OwnObject {
  strokes: List<StrokeId>,
  symmetry: Symmetry,
  is_guide_moved: Bool = false,
  is_resting: Bool = false,
}

pub OwnObject is Json

pub fn OwnObject.strokes_among(self, strokes: [Stroke]) -> List<Stroke> {
  strokes.filter(stroke => @strokes.has(stroke.id))
}

pub fn OwnObject.with_guide(self, center: Point, tilt: F64) -> OwnObject {
  OwnObject { ..self, symmetry: Symmetry { ..@symmetry, center, tilt }, is_guide_moved: true }
}

pub fn is_owned(objects: [OwnObject], id: StrokeId) -> Bool {
  objects.any(object => object.strokes.has(id))
}

pub spec fn share_no_stroke(objects: [OwnObject]) -> Bool {
  every later in 0..objects.size {
    every earlier in 0..later {
      every id in objects[earlier].strokes { not objects[later].strokes.has(id) }
    }
  }
}

// Each object keeps its other strokes, its symmetry and its guide, and goes if it has no strokes.
pub fn without_strokes(objects: [OwnObject], ids: [StrokeId]) -> List<OwnObject> {
  objects
    .map(object => OwnObject { ..object, strokes: object.strokes.filter(id => not ids.has(id)) })
    .filter(object => not object.strokes.is_empty())
}
