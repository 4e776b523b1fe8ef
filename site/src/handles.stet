// The handles on the guide of a person's own object: where they are, and what dragging one does.
import math { tau }
import ./curve { Point, angle_of, direction, distance, point }
import ./drawing { Paper }
import ./objects { OwnObject }
import ./symmetry { Symmetry }

// These are in the screen's pixels, since they're about fingers and not about the paper.
pub const grip_radius = 14.0
const grip_reach = 20.0
const spacing = 32.0

// How far along its mirror line a turning handle goes. It takes the first that has room.
const arms = [100.0, -100.0, 65.0, -65.0, 36.0, -36.0]

const snap_degrees = 3.0

pub table Grip | label: Str {
  center       | "Move the guide"
  lines        | "Turn the mirror lines"
}

pub data Handle { object: OwnObject, grip: Grip, place: Point }

// Every handle is wholly on the paper, and steps aside if another is in its place. `pixel` is a
// screen pixel's size on the paper.
pub fn handles_for(objects: [OwnObject], paper: Paper, pixel: F64) -> List<Handle> {
  var handles = List<Handle>()
  for grip in Grip.all {
    for object in objects {
      Symmetry { kind, center, tilt } = copy object.symmetry
      wanted: List<Point> = match grip {
        :center => [center]
        :lines if kind.has_mirrors => arms.map(arm => center + direction(tilt) * (arm * pixel))
        :lines => continue
      }

      handles.push(Handle { object, grip, place: free_place(wanted, handles, paper, pixel) })
    }
  }

  handles
}

fn free_place(wanted: [Point], others: [Handle], paper: Paper, pixel: F64) -> Point {
  margin = grip_radius * pixel
  nearest = paper.keep_in(wanted[0], margin)
  around = List.filled_by(48, i => {
    nearest + direction(tau * F64(i) / 8.0) * (1.1 * spacing * pixel * F64(i / 8 + 1))
  })

  places = (wanted + [nearest] + around).filter(place => paper.keep_in(place, margin) == place)
  at = places.find_where(place => others.all(it => distance(it.place, place) >= spacing * pixel))
  places[at else return nearest]
}

pub fn handle_at(handles: [Handle], place: Point, pixel: F64) -> Handle? {
  nearest = try handles.min_by(handle => distance(handle.place, place).ordered_bits())
  if distance(nearest.place, place) <= grip_reach * pixel { nearest } else { none }
}

// Returns the guide's center and tilt, once the handle has been dragged to this place.
pub fn Handle.dragged_to(self, place: Point, paper: Paper) -> (Point, F64) {
  symmetry = @object.symmetry
  match @grip {
    :center => (paper.keep_in(place, 0.0), symmetry.tilt)
    :lines => (symmetry.center, snapped(angle_of(place - symmetry.center)))
  }
}

fn snapped(tilt: F64) -> F64 {
  square = (tilt / (tau / 4.0)).round() * (tau / 4.0)
  if (tilt - square).abs() <= snap_degrees.to_radians() { square } else { tilt }
}
