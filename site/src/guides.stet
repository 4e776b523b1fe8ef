// A guide is what's drawn on the sheet for a group's symmetry: its mirror lines and its center.
import ./curve { Point, direction, farthest, point }
import ./grouping { Group }
import ./symmetry { mirror }

const overhang = 26.0

// `circle` is the radius of the circle about a center of rotation, and `tag` is where the group's
// number goes.
pub data Guide { lines: List<(Point, Point)>, center: Point, circle: F64?, tag: Point }

pub fn guide_for(group: Group) -> Guide {
  center = group.symmetry.center
  points = group.moves.flat_map(move => move.to)
  if group.symmetry.kind == mirror {
    along = direction(group.symmetry.tilt)

    // The line of a person's own object has to reach the handle at its center.
    marks = if group.own is none { points } else { points + [center] }
    reaches = marks.map(p => (p - center).dot(along))
    a = center + along * ((reaches.min() else 0.0) - overhang)
    b = center + along * ((reaches.max() else 0.0) + overhang)
    return Guide { lines: [(a, b)], center, circle: none, tag: if a.y < b.y { a } else { b } }
  }

  radius = farthest(points, center) + overhang
  lines = group.symmetry.mirror_angles()
    .map(angle => (center - direction(angle) * radius, center + direction(angle) * radius))
  Guide { lines, center, circle: radius, tag: center - point(0.0, radius) }
}
