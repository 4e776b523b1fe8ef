// What the page has made of the drawing, and how far the slider has eased it.
import worker
import ./drawing { Stroke, StrokeId }
import ./ghosts { Ghost }
import ./grouping { Arrival, Ease }
import ./objects { OwnObject }
import ./reading { Reading }
import ./studio
import ./work { Work }

const glide_ms = 700.0
const arrival_ms = 450.0

pub var ease: Ease = 0
pub var shows_hints = true

data Search { work: Work, reading: Reading }

// This is none until the first search ends, and is a moment behind the drawing after each change.
var latest: Search? = none

// An object whose guide is being dragged, which isn't saved until it's let go.
var dragged: OwnObject? = none

var arrival = Arrival {}

// The positions of the groups whose cards the pointer and the keyboard are on.
var spotlit_index: Int? = none
var tabbed_index: Int? = none

// A person's own objects don't wait for the search, so their cards are never out of date.
live reading_of_work = match @latest {
  some(search) if search.work.objects != studio.in_hand.objects =>
    search.reading.with_objects(studio.current, studio.in_hand.objects)
  some(search) => copy search.reading
  none => Reading {}
}

// The objects as they're shown. While a guide is dragged, just its object is read again.
pub live objects = studio.in_hand.objects.map(
  object => if @dragged is some(moved) and moved.strokes == object.strokes { moved } else { object }
)

live reading = if @dragged is none {
  copy @reading_of_work
} else {
  @reading_of_work.with_objects(studio.current, @objects)
}

pub live is_looking = @latest is none
pub live grouping = @reading.grouping
pub live ghosts = @reading.ghosts.filter(ghost => ghost.is_wanted_by(studio.current))
live picture = @grouping.picture(studio.current.strokes, @ease)

// Whether the picture is as it will stay. At zero, it doesn't depend on the search.
pub live is_picture_final =
  @ease == 0 or (@latest is some(search) and search.work == studio.in_hand and @dragged is none)

// A ghost that's hidden can't be tapped or traced.
pub live ghosts_on_sheet: List<Ghost> = if @shows_hints { copy @ghosts } else { [] }
pub live reading_on_sheet = Reading { grouping: @grouping, ghosts: @ghosts_on_sheet }

// This is the picture, except during the moment that newcomers take to arrive.
pub live picture_on_sheet = @grouping.picture(studio.current.strokes, @ease, arrival: @arrival)

// `Grouping.picture` is proved. These check what it's given, after each event of every page test.
tested claim if @ease == 0 { @picture_on_sheet == studio.current.strokes }
tested claim if not welcome.running { @picture_on_sheet == @picture }

pub live spotlit = if (@spotlit_index else @tabbed_index) is some(index) {
  copy @grouping.groups.get(index)
} else {
  none
}

pub fn spotlight(index: Int?) { @spotlit_index = index }
pub fn tab_to(index: Int?) { @tabbed_index = index }
pub fn show_dragged(object: OwnObject?) { @dragged = object }
pub fn toggle_hints() { @shows_hints = not @shows_hints }

// Returns the picture to save, for the work and the slider as they are when it's called.
pub fn final_picture() -> List<Stroke> {
  if @is_picture_final { return @picture }
  chosen = @ease
  search = await search_work()
  search.reading.grouping.picture(search.work.drawing.strokes, chosen)
}

// The search runs in a worker, so that a crowded sheet never holds up the pen.
fn search_work() -> Search {
  work = copy studio.in_hand
  found = await worker.run(() => work.interpret())

  // If the worker's script couldn't be loaded, the page does the work itself.
  Search { reading: found else work.interpret(), work }
}

task look_for_symmetry {
  restart on studio.in_hand

  search = await search_work()
  settled = @grouping.groups
    .filter(group => not group.is_left_as_drawn)
    .flat_map(group => group.partnered())
  @latest = copy search
  if @ease > 0 {
    welcome(search.work.drawing.strokes.map(stroke => stroke.id).filter(id => not settled.has(id)))
  }
}

// A card that's removed while it has the focus is never told that the keyboard has left it.
task forget_tabbed_card {
  restart on @grouping.groups.size

  @tabbed_index = none
}

action welcome(ids: List<StrokeId>) {
  restart if running

  @arrival = Arrival { newcomers: ids, share: 0.0 }
  await animate(arrival_ms, share => @arrival.share = share)
}

pub fn set_ease(chosen: Ease) {
  glide_to.stop()
  @ease = chosen
}

pub action glide_to(goal: Ease) {
  restart if running

  from = @ease
  await animate(
    glide_ms,
    share => @ease = (F64(from) + F64(goal - from) * share).to_int_clamped(0, 100),
  )
}

// Calls `step` on each frame with a share that rises smoothly, and last of all with exactly 1.
fn animate(duration_ms: F64, step: fn(F64)) {
  if not Window.matches_media("(prefers-reduced-motion: reduce)") {
    started = await Window.next_frame()
    loop {
      time = (await Window.next_frame() - started) / duration_ms
      if time >= 1.0 { break }
      step(time * time * (3.0 - 2.0 * time))
    }
  }

  step(1.0)
}
