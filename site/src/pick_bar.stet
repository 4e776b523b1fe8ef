// Says how to pick, counts what's picked, and offers what can be done with it.
import ./pen
import ./picking
import ./studio

pub view PickBar() {
  live is_changing = picking.changing is not none
  live is_under_way = @is_changing or not picking.picked.is_empty()

  <div class="pick-bar" role="group" aria-label="Picked strokes" tabindex="-1">
    <p role="status" class.muted={not @is_under_way}>
      if @is_under_way {
        "{picking.picked.size.with_noun("stroke", "strokes")} picked"
      } else if studio.is_placing {
        "Placing the guide…"
      } else {
        "Draw a loop around some strokes, or tap them."
        if pen.shows_handles { " Drag a handle to place a guide." }
      }
    </p>
    if @is_under_way {
      <div class="buttons">
        <button class="ghost" on.click={pen.drop_pick()}>"Cancel"</button>
        // On a phone, taking the focus brings the sheet back into view from the card below it.
        <button class="primary" autofocus={@is_changing} on.click={picking.finish()}>
          if @is_changing { "Done" } else { "Make an object" }
        </button>
      </div>
    }
  </div>
}
