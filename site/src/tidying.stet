// What the page has made of the drawing, and how far the slider has eased it.
import worker
import ./grouping { Ease }
import ./reading { Reading, interpret }
import ./studio

const glide_ms = 700.0

pub var ease: Ease = 0

// This is none until the first search ends, and is a moment behind the drawing after each change.
var latest: Reading? = none

// The position of the group whose card is being pointed at.
var spotlit_index: Int? = none

pub live is_looking = @latest is none
pub live grouping = (@latest else Reading {}).grouping

pub live ghosts =
  (@latest else Reading {}).ghosts.filter(ghost => ghost.is_wanted_by(studio.current))

pub live picture = @grouping.picture(studio.current.strokes, @ease)

pub live spotlit = if @spotlit_index is some(index) {
  copy @grouping.groups.get(index)
} else {
  none
}

pub fn spotlight(index: Int?) { @spotlit_index = index }

// The search runs in a worker, so that a crowded sheet never holds up the pen.
task look_for_symmetry {
  restart on studio.current, studio.wishes

  (drawing, wishes) = (copy studio.current, copy studio.wishes)
  found = await worker.run(() => interpret(drawing, wishes: wishes))

  // If the worker's script couldn't be loaded, the page does the work itself.
  @latest = found else interpret(drawing, wishes: wishes)
}

pub fn set_ease(chosen: Ease) {
  glide_to.stop()
  @ease = chosen
}

pub action glide_to(goal: Ease) {
  restart if running

  if not Window.matches_media("(prefers-reduced-motion: reduce)") {
    (from, started) = (@ease, await Window.next_frame())
    loop {
      share = (await Window.next_frame() - started) / glide_ms
      if share >= 1.0 { break }
      smooth = share * share * (3.0 - 2.0 * share)
      @ease = (F64(from) + F64(goal - from) * smooth).to_int_clamped(0, 100)
    }
  }

  @ease = goal
}
