// The chosen tool, and what the pointer is doing on the sheet.
import ./curve { Point, distance, point }
import ./drawing { Ink, Points, StrokeId, Style, swept }
import ./ghosts { Ghost, ghost_at }
import ./handles { Handle, handle_at, handles_for }
import ./objects { OwnObject }
import ./picking
import ./studio
import ./tidying

// These are in the screen's pixels, since they're about fingers and not about the paper.
const tap_wobble = 6.0
const tap_reach = 14.0
const double_tap_reach = 24.0
const eraser_reach = 8.0

pub table Tool | label: Str {
  line         | "Pen"
  wash         | "Pen with fill"
  eraser       | "Eraser"
  pick         | "Pick"
}

// A pen remembers the ghost that it went down on, and an eraser the strokes that it has crossed.
type Job =
  | inking(style: Style, ghost: Ghost?)
  | erasing(crossed: List<StrokeId>)
  | looping
  | guiding(handle: Handle)

// This lasts from when a pointer goes down until it's lifted. `pixel` is a screen pixel's size on
// the paper.
pub type Gesture { pointer: Int, job: Job, trail: Points, pixel: F64 }

pub fn Gesture.is_tap(self) -> Bool {
  // A tap never strays more than 6 pixels from where it began.
  claim result == (every place in @trail { is_within(place, @trail[0], 6.0 * @pixel) })

  @trail.all(place => distance(place, @trail[0]) <= tap_wobble * @pixel)
}

fn Gesture.end(self) -> Point { @trail[@trail.size - 1] }

spec fn is_within(a: Point, b: Point, reach: F64) -> Bool {
  (across, down) = (a.x - b.x, a.y - b.y)
  (across * across + down * down).sqrt() <= reach
}

pub spec fn Gesture.is_tap_on(self, ghost: Ghost) -> Bool {
  @job is :inking(_, some(under)) and identical(under, ghost) and @is_tap()
}

pub spec fn Gesture.drew(self, style: Style, points: [Point]) -> Bool {
  @job is :inking(chosen, _) and chosen == style and identical(@trail, points)
}

pub var tool = Tool.line
pub var ink = Ink.night

// The plus sign of the ghost that the pointer is over.
pub var hovered: Point? = none

var gesture: Gesture? = none

// Where a tap has added a ghost, for the moment in which it could still turn into a double tap.
var first_tap: Point? = none

pub live wet_stroke = match @gesture {
  some(Gesture { job: :inking(style, _), trail, .. }) => some((style, copy trail))
  else => none
}

pub live crossed_out: List<StrokeId> = if @gesture?.job is some(:erasing(crossed)) {
  copy crossed
} else {
  []
}

pub live wet_loop: List<Point>? = if @gesture is some(held)
    and held.job is :looping
    and not held.is_tap() {
  copy held.trail
} else {
  none
}

live dragged_object: OwnObject? = if @gesture is some(held)
    and held.job is :guiding(handle)
    and not held.is_tap() {
  (center, tilt) = handle.dragged_to(held.end(), studio.current.paper)
  handle.object.with_guide_moved(center, tilt)
} else {
  none
}

task show_drag {
  restart on @dragged_object

  tidying.show_dragged(@dragged_object)
}

// A guide that's hidden can't be dragged.
pub live shows_handles = @tool == :pick and tidying.shows_hints and not tidying.objects.is_empty()

live is_inking = @tool is :line | :wash

pub fn choose_tool(chosen: Tool) {
  if chosen != :pick { drop_pick() }
  @tool = chosen
}

pub fn choose_ink(chosen: Ink) {
  @ink = chosen
  if not @is_inking { choose_tool(:line) }
}

pub fn pick_again(object: OwnObject) {
  choose_tool(:pick)
  picking.pick_again(object)
}

// A loop or a drag that's still under way is dropped too.
pub fn drop_pick() {
  picking.drop()
  if @gesture?.job is some(:looping | :guiding(_)) { @gesture = none }
}

pub fn press(event: PointerEvent) {
  // A second finger, or a palm, doesn't take over from the first.
  if event.button != 0 or (@gesture is some(held) and held.pointer != event.id) { return }
  job: Job = match @tool {
    :eraser => :erasing([])
    :pick => if handle_under(event) is some(handle) { :guiding(handle) } else { :looping }
    else => :inking(Style { ink: @ink, is_filled: @tool == :wash }, ghost_under(event))
  }

  @gesture = Gesture { pointer: event.id, job, trail: [place_of(event)], pixel: pixel_of(event) }
  @hovered = none
  drag(event)
}

pub fn drag(event: PointerEvent) {
  if @gesture is none and @is_inking { @hovered = ghost_under(event)?.plus }
  place = place_of(event)
  if edit @gesture is some(held) and held.pointer == event.id {
    last = held.end()
    if distance(last, place) >= 1.0 { held.trail.push(place) }

    // The eraser goes by where the strokes are shown, which the slider may have changed.
    if edit held.job is :erasing(crossed) {
      under = swept(tidying.picture_on_sheet, last, place, eraser_reach * held.pixel)
      crossed += under.filter(id => not crossed.has(id))
    }
  }
}

pub fn leave() { @hovered = none }

// A tap on a ghost accepts it, but a line that starts on one is drawn like any other. In the same
// way, a tap on a handle picks the stroke that's under it.
pub fn lift(event: PointerEvent) {
  drag(event)
  finished = end_gesture(event) else return
  match finished.job {
    :erasing(crossed) => studio.erase(crossed)
    :looping | :guiding(_) if finished.is_tap() =>
      picking.toggle_at(finished.trail[0], tap_reach * finished.pixel)
    :looping => picking.pick_inside(finished.trail)
    :guiding(handle) => {
      (center, tilt) = handle.dragged_to(finished.end(), studio.current.paper)
      studio.move_guide(handle.object, center, tilt)
    }
    :inking(_, _) if is_second_tap(finished) => return
    :inking(_, some(ghost)) if finished.is_tap() => {
      studio.accept(ghost)
      await_second_tap(finished.trail[0])
    }
    :inking(style, _) => studio.add_stroke(style, finished.trail, tidying.reading_on_sheet)
  }
}

// If the drawing changes under the eraser or a handle, as from another tab, its ids may name other
// strokes.
task drop_stale_gesture {
  restart on studio.current

  if @gesture?.job is some(:erasing(_) | :guiding(_)) { @gesture = none }
}

action await_second_tap(place: Point) {
  restart if running

  @first_tap = place
  await sleep(400ms)
  @first_tap = none
}

// The end of a double tap leaves no dot, and doesn't add a ghost that lay under the first.
fn is_second_tap(finished: Gesture) -> Bool {
  first = @first_tap else return false
  finished.is_tap() and distance(first, finished.trail[0]) <= double_tap_reach * finished.pixel
}

// The browser has taken the pointer away, so what it began is dropped.
pub fn cancel(event: PointerEvent) { _ = end_gesture(event) }

fn end_gesture(event: PointerEvent) -> Gesture? {
  if @gesture?.pointer == event.id { @gesture.take() } else { none }
}

fn ghost_under(event: PointerEvent) -> Ghost? {
  ghost_at(tidying.ghosts_on_sheet, place_of(event), tap_reach * pixel_of(event))
}

fn handle_under(event: PointerEvent) -> Handle? {
  if not @shows_handles { return none }
  pixel = pixel_of(event)
  handle_at(handles_for(tidying.objects, studio.current.paper, pixel), place_of(event), pixel)
}

fn pixel_of(event: PointerEvent) -> F64 { studio.current.paper.width / max(event.width, 1.0) }

fn place_of(event: PointerEvent) -> Point {
  scale = pixel_of(event)
  point((event.x * scale).round_to(1), (event.y * scale).round_to(1))
}
