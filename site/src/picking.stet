// The strokes that are picked. That's no part of the work, until they're made into an object.
import ./curve { Point }
import ./drawing { StrokeId }
import ./lasso { looped, tapped }
import ./objects { OwnObject }
import ./studio
import ./tidying

pub var picked: List<StrokeId> = []

// The object whose strokes are being picked again, if the pick isn't for a new one.
pub var changing: OwnObject? = none

// Both of these go by where the strokes are shown, which the slider may have changed.
pub fn pick_inside(trail: [Point]) { @picked = looped(tidying.picture_on_sheet, trail) }

pub fn toggle_at(place: Point, reach: F64) {
  id = tapped(tidying.picture_on_sheet, place, reach) else return
  if @picked.has(id) { @picked.retain(other => other != id) } else { @picked.push(id) }
}

pub fn pick_again(object: OwnObject) {
  @picked = copy object.strokes
  @changing = copy object
}

pub fn drop() {
  @picked = []
  @changing = none
}

// Gives the picked strokes to the object that's being changed, or else to a new one.
pub fn finish() {
  strokes = studio.current.strokes.filter(stroke => @picked.has(stroke.id))
  if @changing is some(object) {
    studio.change_strokes(object, strokes)
  } else if not strokes.is_empty() {
    studio.make_object(strokes)
  }

  drop()
}

// In another drawing, the same ids may name other strokes.
task drop_stale_pick {
  restart on studio.current

  drop()
}

task drop_pick_of_lost_object {
  run while @changing is some(object)
    and not studio.in_hand.objects.any(it => it.strokes == object.strokes)

  drop()
}
