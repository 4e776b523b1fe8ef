// The slider that eases partners toward their shared shape.
import ./tidying

pub view Slider() {
  <div class="slider">
    <button class="ghost" on.click={tidying.glide_to(0)}>"As drawn"</button>
    <input
      type="range"
      aria-label="Evenness"
      aria-valuetext="{tidying.ease}%"
      min="0"
      max="100"
      style.--filled="{tidying.ease}%"
      value={tidying.ease}
      on.input={tidying.set_ease(value)}
    />
    <output class="number">"{tidying.ease}%"</output>
    <button class="primary" on.click={tidying.glide_to(100)}>"Even out"</button>
  </div>
}
