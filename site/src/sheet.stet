// The paper and all that's drawn on it.
import ./curve { Point, path_data, point }
import ./drawing { Style, line_width, wash_opacity }
import ./ghosts { Ghost, handle_radius }
import ./grouping { Group }
import ./guides { guide_for }
import ./pen
import ./picking
import ./studio
import ./tidying

pub view Sheet() {
  live paper = studio.current.paper

  <div class="easel">
    <svg
      class="sheet"
      class.erasing={pen.tool == :eraser}
      class.over-ghost={pen.hovered is not none}
      viewBox="0 0 {@paper.width} {@paper.height}"
      style.--shape={@paper.width / @paper.height}
      role="img"
      aria-label="Drawing sheet"
      on.pointerdown={pen.press(event)}
      on.pointermove={pen.drag(event)}
      on.pointerup={pen.lift(event)}
      on.pointerleave={pen.leave()}
      on.pointercancel={pen.cancel(event)}
    >
      for i, group in tidying.grouping.groups key i {
        if tidying.shows_hints { <Guides group={group} number={i + 1}/> }
      }
      if tidying.spotlit is some(group) {
        for i, move in group.moves key i {
          <path
            class="halo family-{move.family % 5}"
            d={path_data(tidying.grouping.show(move.stroke, tidying.ease).points)}
          />
        }
      }
      for stroke in tidying.picture_on_sheet {
        if picking.picked.has(stroke.id) { <path class="picked" d={path_data(stroke.points)}/> }
      }
      <g class="picture">
        for stroke in tidying.picture_on_sheet {
          <Line
            look={stroke.style}
            points={stroke.points}
            opacity={if pen.crossed_out.has(stroke.id) { 0.15 } else { 1.0 }}
          />
        }
      </g>
      for i, ghost in tidying.ghosts_on_sheet key i {
        <GhostStroke ghost={ghost}/>
      }
      <g class="wet">
        if pen.wet_stroke is some((look, points)) { <Line look={look} points={points}/> }
      </g>
      if pen.wet_loop is some(trail) { <path class="loop" d="{path_data(trail)}Z"/> }
      if studio.current.strokes.is_empty() and pen.wet_stroke is none {
        <text class="invitation" x="50%" y="50%">
          "Draw a butterfly, a face, or most of a flower"
        </text>
      }
    </svg>
  </div>
}

view Guides(group: Group, number: Int) {
  live guide = guide_for(group)
  live corner = point(studio.current.paper.width, studio.current.paper.height)
  live tag = @guide.tag.max(point(20.0, 20.0)).min(@corner - 20.0)

  <g class="guide" class.resting={group.is_resting}>
    for i, (a, b) in @guide.lines key i {
      <line x1={a.x} y1={a.y} x2={b.x} y2={b.y}/>
    }
    if @guide.circle is some(radius) {
      <circle class="orbit" cx={@guide.center.x} cy={@guide.center.y} r={radius}/>
      <circle class="center" cx={@guide.center.x} cy={@guide.center.y} r="4"/>
    }
    <circle class="tag" cx={@tag.x} cy={@tag.y} r="14"/>
    <text x={@tag.x} y={@tag.y}>"{number}"</text>
  </g>
}

view GhostStroke(ghost: Ghost) {
  <g
    class="ghostly"
    class.hovered={pen.hovered == ghost.handle}
    style.color={ghost.source.style.ink.color}
  >
    <g class="outline"><Line look={ghost.source.style} points={ghost.points}/></g>
    <g class="plus" transform="translate({ghost.handle.x} {ghost.handle.y})">
      <circle r={handle_radius}/>
      <path d="M-5.5 0H5.5M0 -5.5V5.5"/>
    </g>
  </g>
}

pub view Line(look: Style, points: [Point], ...path) {
  <path
    d={path_data(points)}
    stroke={look.ink.color}
    stroke-width={line_width}
    fill={if look.is_filled { look.ink.color } else { "none" }}
    fill-opacity={wash_opacity}
    ...
  />
}
