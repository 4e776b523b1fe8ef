// The chosen tool, and what the pointer is doing on the sheet.
import ./curve { Point, distance, point }
import ./drawing { Ink, Points, Style }
import ./studio

pub table Tool | label: Str {
  line         | "Pen"
  wash         | "Pen with fill"
}

// This lasts from when a pointer goes down until it's lifted.
data Gesture { pointer: Int, style: Style, trail: Points }

pub var tool = Tool.line
pub var ink = Ink.night

var gesture: Gesture? = none

pub live wet_stroke = @gesture.map(it => (it.style, it.trail))

pub fn choose_tool(chosen: Tool) { @tool = chosen }
pub fn choose_ink(chosen: Ink) { @ink = chosen }

pub fn press(event: PointerEvent) {
  // A second finger, or a palm, doesn't take over from the first.
  if event.button != 0 or (@gesture is some(held) and held.pointer != event.id) { return }
  style = Style { ink: @ink, is_filled: @tool == :wash }
  @gesture = Gesture { pointer: event.id, style, trail: [place_of(event)] }
}

pub fn drag(event: PointerEvent) {
  place = place_of(event)
  if edit @gesture is some(held) and held.pointer == event.id {
    if distance(held.trail[held.trail.size - 1], place) >= 1.0 { held.trail.push(place) }
  }
}

pub fn lift(event: PointerEvent) {
  drag(event)
  finished = end_gesture(event) else return
  studio.add_stroke(finished.style, finished.trail)
}

// The browser has taken the pointer away, so what it began is dropped.
pub fn cancel(event: PointerEvent) { _ = end_gesture(event) }

fn end_gesture(event: PointerEvent) -> Gesture? {
  if @gesture?.pointer == event.id { @gesture.take() } else { none }
}

fn place_of(event: PointerEvent) -> Point {
  scale = studio.current.paper.width / max(event.width, 1.0)
  point((event.x * scale).round_to(1), (event.y * scale).round_to(1))
}
