// The chosen tool, and what the pointer is doing on the sheet.
import ./curve { Point, distance, point }
import ./drawing { Ink, Points, Style }
import ./ghosts { Ghost, ghost_at }
import ./studio
import ./tidying

// These are in the screen's pixels, since they're about fingers and not about the paper.
const tap_wobble = 6.0
const tap_reach = 14.0

pub table Tool | label: Str {
  line         | "Pen"
  wash         | "Pen with fill"
}

// This lasts from when a pointer goes down until it's lifted. `ghost` is the one that it went
// down on, and `pixel` is a screen pixel's size on the paper.
data Gesture { pointer: Int, style: Style, trail: Points, ghost: Ghost?, pixel: F64 }

fn Gesture.is_tap(self) -> Bool {
  @trail.all(place => distance(place, @trail[0]) <= tap_wobble * @pixel)
}

pub var tool = Tool.line
pub var ink = Ink.night

var gesture: Gesture? = none

// The handle of the ghost that the pointer is over.
pub var hovered: Point? = none

pub live wet_stroke = @gesture.map(it => (it.style, it.trail))

pub fn choose_tool(chosen: Tool) { @tool = chosen }
pub fn choose_ink(chosen: Ink) { @ink = chosen }

pub fn press(event: PointerEvent) {
  // A second finger, or a palm, doesn't take over from the first.
  if event.button != 0 or (@gesture is some(held) and held.pointer != event.id) { return }
  style = Style { ink: @ink, is_filled: @tool == :wash }
  @gesture = Gesture {
    pointer: event.id,
    style,
    trail: [place_of(event)],
    ghost: ghost_under(event),
    pixel: pixel_of(event),
  }

  @hovered = none
}

pub fn drag(event: PointerEvent) {
  if @gesture is none { @hovered = ghost_under(event)?.handle }
  place = place_of(event)
  if edit @gesture is some(held) and held.pointer == event.id {
    if distance(held.trail[held.trail.size - 1], place) >= 1.0 { held.trail.push(place) }
  }
}

pub fn leave() { @hovered = none }

// A tap on a ghost accepts it, but a line that starts on one is drawn like any other.
pub fn lift(event: PointerEvent) {
  drag(event)
  finished = end_gesture(event) else return
  if finished.ghost is some(ghost) and finished.is_tap() {
    studio.accept([ghost])
    await_second_tap()
  } else if not (await_second_tap.running and finished.is_tap()) {
    studio.add_stroke(finished.style, finished.trail)
  }
}

// While this runs, a tap on bare paper is taken for the end of a double tap, and leaves no dot.
action await_second_tap() {
  restart if running

  await sleep(400ms)
}

// The browser has taken the pointer away, so what it began is dropped.
pub fn cancel(event: PointerEvent) { _ = end_gesture(event) }

fn end_gesture(event: PointerEvent) -> Gesture? {
  if @gesture?.pointer == event.id { @gesture.take() } else { none }
}

fn ghost_under(event: PointerEvent) -> Ghost? {
  ghost_at(tidying.ghosts, place_of(event), tap_reach * pixel_of(event))
}

fn pixel_of(event: PointerEvent) -> F64 { studio.current.paper.width / max(event.width, 1.0) }

fn place_of(event: PointerEvent) -> Point {
  scale = pixel_of(event)
  point((event.x * scale).round_to(1), (event.y * scale).round_to(1))
}
