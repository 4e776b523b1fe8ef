// The strokes that are picked. That's no part of the work, until they're made into an object.
import ./curve { Point }
import ./drawing { StrokeId }
import ./lasso { looped, tapped }
import ./studio
import ./tidying

pub var picked: List<StrokeId> = []

// Both of these go by where the strokes are shown, which the slider may have changed.
pub fn pick_inside(trail: [Point]) { @picked = looped(tidying.picture_on_sheet, trail) }

pub fn toggle_at(place: Point, reach: F64) {
  id = tapped(tidying.picture_on_sheet, place, reach) else return
  if @picked.has(id) { @picked.retain(other => other != id) } else { @picked.push(id) }
}

pub fn drop() { @picked = [] }

// In another drawing, the same ids may name other strokes.
task drop_stale_pick {
  restart on studio.current

  drop()
}
