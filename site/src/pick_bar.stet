// Says how to pick, counts what's picked, and offers what can be done with it.
import ./pen
import ./picking

pub view PickBar() {
  <div class="pick-bar" role="group" aria-label="Picked strokes">
    <p role="status" class.muted={picking.picked.is_empty()}>
      if picking.picked.is_empty() {
        "Draw a loop around some strokes, or tap them."
      } else {
        "{picking.picked.size.with_noun("stroke", "strokes")} picked"
      }
    </p>
    if not picking.picked.is_empty() {
      <div class="buttons">
        <button class="ghost" on.click={pen.drop_pick()}>"Cancel"</button>
      </div>
    }
  </div>
}
