// A stroke reduced to a few points and measures, for judging whether another is a copy of it.
import ./alignment { align }
import ./curve {
  Point, distance, distance_to, length, middle, point, resample, squares_between, tremor,
}
import ./ring { ring_of }
import ./routes { other_way_round }
import ./symmetry { Transform, unmoved }

const sample_count = 30

// How far a copy's shape may stray, as a share of its size.
const shape_tolerance = 0.42

// `samples` are measured from `middle`, and `size` is how far they typically are from it. A plain
// stroke is a dot, a straight line or a circle, which looks like many others by chance. A line is
// any straight stroke that's longer than a slip of the hand. A leaf on a stalk has `other_route`
// too, which goes round its blade the other way.
pub type Outline {
  pub readonly middle: Point,
  pub readonly samples: List<Point>,
  pub readonly is_ring: Bool,
  pub readonly size: F64,
  pub readonly is_plain: Bool,
  pub readonly is_line: Bool,
  open_samples: List<Point>,
  other_route: List<Point>?,
  length: F64,
  low: Point,
  high: Point,
}

pub fn Outline.new(points: [Point]) -> Outline {
  require points.size > 0

  open = resample(points, sample_count)
  ring = ring_of(points, sample_count, resample)
  placed = ring else open
  center = middle(placed)
  samples = placed.map(p => p - center)
  size = (samples.sum(p => p.length_squared()) / F64(sample_count)).sqrt()
  is_round = samples.all(p => p.length().is_near(size, 0.3 * size))

  // Strides of several pixels step over the stairs that a slow mouse leaves.
  strides = resample(points, (length(open) / tremor).to_int_clamped(5, sample_count))
  is_straight = distance(open[0], open[sample_count - 1]) >= 0.96 * length(strides)
  other_route = if is_straight { none } else { other_way_round(resample(points, 2 * sample_count)) }
  var low = center, high = center
  for p in open { (low, high) = (low.min(p), high.max(p)) }
  Outline {
    middle: center,
    samples,
    is_ring: ring is not none,
    size,
    is_plain: size < tremor or is_round or is_straight,
    is_line: is_straight and length(open) > tremor,
    open_samples: open.map(p => p - center),
    other_route: other_route.map(line => resample(line, sample_count).map(p => p - center)),
    length: length(placed),
    low,
    high,
  }
}

// Whether it's a dot or a circle, which looks the same however it's turned.
pub fn Outline.is_round(self) -> Bool { @is_plain and (@is_ring or @size < tremor) }

// Returns the step from the stroke's middle to midway between its ends.
pub fn Outline.opening(self) -> Point { @open_samples[0].mix(@open_samples[sample_count - 1], 0.5) }

// The longer side of the box around the stroke.
pub fn Outline.extent(self) -> F64 { (@high - @low).max_abs_component() }

// The distance between the boxes around two strokes, which is 0 if they overlap.
pub fn Outline.gap(self, other: Outline) -> F64 {
  (@low - other.high).max(other.low - @high).max(point(0.0, 0.0)).length()
}

pub fn Outline.gap_to(self, place: Point) -> F64 { distance(place, place.max(@low).min(@high)) }

// Whether two lines come within a quarter of the longer one's length of each other.
pub fn Outline.hangs_on(self, other: Outline) -> Bool {
  reach = 0.25 * max(@length, other.length)
  @gap(other) <= reach and (@comes_within(reach, other) or other.comes_within(reach, self))
}

// Lines that don't cross are nearest at an end, and where they do, one of these points is in reach.
fn Outline.comes_within(self, reach: F64, other: Outline) -> Bool {
  resample(@open_samples, 5)
    .any(p => distance_to(other.open_samples, p + @middle - other.middle) <= reach)
}

// Whether the two are open lines that run in clearly different directions.
pub fn Outline.splays_from(self, other: Outline) -> Bool {
  not @is_ring and not other.is_ring and @heading().cross(other.heading()).abs() > 0.35
}

fn Outline.heading(self) -> Point {
  (@open_samples[sample_count - 1] - @open_samples[0]).normalize_or_zero()
}

// Whether this is an exact copy of the other, however placed, that was begun at the far end.
pub fn Outline.is_reverse_of(self, other: Outline) -> Bool {
  are_congruent(@open_samples, other.open_samples.reversed())
    and not are_congruent(@open_samples, other.open_samples)
}

fn are_congruent(ours: [Point], theirs: [Point]) -> Bool {
  for i, p in ours {
    if not distance(ours[0], p).is_near(distance(theirs[0], theirs[i]), 0.5) { return false }
  }

  true
}

// A quick test that rules out most pairs, wherever they are and however they're turned.
pub fn Outline.resembles(self, other: Outline) -> Bool {
  are_within(@size + tremor, other.size + tremor, 1.6)
    and are_within(@length + 6.0 * tremor, other.length + 6.0 * tremor, 1.7)
}

fn are_within(a: F64, b: F64, factor: F64) -> Bool { max(a, b) <= factor * min(a, b) }

// Returns the two strokes' samples in a form that can be compared, and whether they're rings.
pub fn Outline.samples_beside(self, other: Outline) -> ([Point], [Point], Bool) {
  if @is_ring and other.is_ring { return (@samples, other.samples, true) }
  (@open_samples, other.open_samples, false)
}

// Returns this stroke's samples, the other's that they'd land on if they were moved, and the sum of
// the squared distances between them then.
pub fn Outline.land_on(self, other: Outline, transform: Transform) -> ([Point], List<Point>, F64) {
  (ours, theirs, is_ring) = @samples_beside(other)
  moved = ours.map(p => transform.swing(p))
  paired = align(theirs, moved, is_ring)
  squares = squares_between(paired, moved)
  if not is_ring and @other_route is not none and other.other_route is some(route) {
    rerouted = align(route, moved, false)
    fewer = squares_between(rerouted, moved)
    if fewer < squares { return (ours, rerouted, fewer) }
  }

  (ours, paired, squares)
}

// Says how badly this stroke would land on the other if it were moved. It's 0 for a perfect copy,
// and a convincing one is under 1. An answer of `limit` or more may be an underestimate.
pub fn Outline.mismatch(self, other: Outline, transform: Transform, limit: F64 = 1.0) -> F64 {
  size = (@size + other.size) / 2.0 + tremor

  landing = transform.move(@middle)
  misplaced = distance(landing, other.middle) / leeway(size, distance(@middle, landing))
  if misplaced >= limit { return misplaced }

  (_, _, squares) = @land_on(other, transform)
  misplaced.hypot((squares / F64(sample_count)).sqrt() / (shape_tolerance * size))
}

// Returns the mismatch of two strokes where they are. As above, an answer of `limit` or more may be
// an underestimate.
pub fn Outline.offset_from(self, other: Outline, limit: F64) -> F64 {
  if @resembles(other) { @mismatch(other, unmoved, limit: limit) } else { F64.infinity() }
}

// Whether this stroke lies on the other, to within a mismatch of `room`.
pub fn Outline.lies_on(self, other: Outline, room: F64) -> Bool { @offset_from(other, room) < room }

// How far from its place a copy may land. It's harder to place one that's far from what it copies.
fn leeway(size: F64, journey: F64) -> F64 {
  tremor + 0.5 * size + min(0.15 * journey, 16.0 + 0.6 * size)
}

// Every motion keeps a stroke's distance from the center, which rules out most partners at once.
pub fn Outline.is_level_with(self, other: Outline, center: Point) -> Bool {
  (ours, theirs) = (distance(@middle, center), distance(other.middle, center))
  (ours - theirs).abs() < leeway((@size + other.size) / 2.0 + tremor, 2.0 * ours)
}
