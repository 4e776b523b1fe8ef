// The drawing as it was made. Tidying never changes it, and only changes how it's shown.
import json { Json }
import ./curve { Point, distance, distance_to, length, point, resample }

pub const paper_color = "#fffdf8"
pub const line_width = 4.5
pub const wash_opacity = 0.2

pub table Ink | label: Str | color: Literal {
  night       | "Night"    | "#2b2a40"
  berry       | "Berry"    | "#c93a6b"
  marigold    | "Marigold" | "#e08a12"
  fern        | "Fern"     | "#3b8a55"
  lake        | "Lake"     | "#2479b5"
  violet      | "Violet"   | "#7a4fc9"
}

pub table Paper | width: F64 | height: F64 {
  wide          | 1200.0     | 800.0
  tall          | 720.0      | 960.0
}

pub fn Paper.has(self, place: Point) -> Bool {
  0.0 <= place.x <= @width and 0.0 <= place.y <= @height
}

// Returns the nearest place that's at least `margin` inside the paper's edges.
pub fn Paper.keep_in(self, place: Point, margin: F64) -> Point {
  place.max(point(margin, margin)).min(point(@width, @height) - margin)
}

// A stroke that's longer than this, in the paper's units, is left alone. Evening one takes a point
// for every few units.
const longest_evened = 30_000.0

pub type StrokeId = Int
pub type Points = List<Point> where it.size > 0

pub data Style { ink: Ink = :night, is_filled: Bool = false }
pub data Stroke { key id: StrokeId, style: Style, points: Points }

pub fn Stroke.is_too_long(self) -> Bool { length(@points) > longest_evened }

pub type Drawing {
  pub readonly paper: Paper,
  pub readonly strokes: List<Stroke> = [],
  pub readonly next_id: StrokeId = 0,
}
  // Ids only go up, so that each names just one stroke.
  claim every stroke in @strokes { stroke.id < @next_id }
  // allow(slow-guard): a browser's storage has room for only a few thousand strokes.
  claim every later in 0..@strokes.size {
    every earlier in 0..later { @strokes[earlier].id < @strokes[later].id }
  }

pub Ink is Json
pub Paper is Json
pub Style is Json
pub Stroke is Json
pub Drawing is Json

pub fn Drawing.new(paper: Paper) -> Drawing {
  claim result.strokes.is_empty()

  Drawing { paper }
}

pub fn Drawing.add(edit self, style: Style, take points: Points) {
  claim identical(@strokes, old @strokes + [Stroke { id: old @next_id, style, points }])

  @strokes.push(Stroke { id: @next_id, style, points })
  @next_id += 1
}

pub fn Drawing.erase(edit self, ids: [StrokeId]) {
  claim identical(@strokes, (old @strokes).filter(stroke => not ids.has(stroke.id)))

  @strokes.retain(stroke => not ids.has(stroke.id))
}

// Returns the strokes that come within `reach` of an eraser that's swept from `start` to `end`.
pub fn swept(strokes: [Stroke], start: Point, end: Point, reach: F64) -> List<StrokeId> {
  stops = resample([start, end], (distance(start, end) / reach).to_int_clamped(0, 200) + 2)
  strokes
    .filter(stroke => stops.any(stop => distance_to(stroke.points, stop) <= reach))
    .map(stroke => stroke.id)
}
