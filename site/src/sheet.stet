// The paper and all that's drawn on it.
import ./curve { Point, path_data }
import ./drawing { Style, line_width, wash_opacity }
import ./pen
import ./studio

pub view Sheet() {
  live paper = studio.current.paper

  <div class="easel">
    <svg
      class="sheet"
      viewBox="0 0 {@paper.width} {@paper.height}"
      style.--shape={@paper.width / @paper.height}
      role="img"
      aria-label="Drawing sheet"
      on.pointerdown={pen.press(event)}
      on.pointermove={pen.drag(event)}
      on.pointerup={pen.lift(event)}
      on.pointercancel={pen.cancel(event)}
    >
      <g class="picture">
        for stroke in studio.current.strokes {
          <Line look={stroke.style} points={stroke.points}/>
        }
      </g>
      <g class="wet">
        if pen.wet_stroke is some((look, points)) { <Line look={look} points={points}/> }
      </g>
      if studio.current.strokes.is_empty() and pen.wet_stroke is none {
        <text class="invitation" x="50%" y="50%">
          "Draw a butterfly, a face, or most of a flower"
        </text>
      }
    </svg>
  </div>
}

pub view Line(look: Style, points: [Point]) {
  <path
    d={path_data(points)}
    stroke={look.ink.color}
    stroke-width={line_width}
    fill={if look.is_filled { look.ink.color } else { "none" }}
    fill-opacity={wash_opacity}
  />
}
