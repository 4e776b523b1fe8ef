// The paper and all that's drawn on it.
import page
import ./curve { Point, path_data }
import ./drawing { Style, line_width, wash_opacity }
import ./ghosts { Ghost, plus_radius }
import ./grouping { Group }
import ./guides { guide_for }
import ./handles { grip_radius, handles_for }
import ./pen
import ./picking
import ./studio
import ./tidying

pub view Sheet() {
  live paper = studio.current.paper

  <div class="easel">
    <svg
      class="sheet"
      class.erasing={pen.tool == :eraser}
      class.over-ghost={pen.hovered is not none}
      viewBox="0 0 {@paper.width} {@paper.height}"
      style.--shape={@paper.width / @paper.height}
      role="img"
      aria-label="Drawing sheet"
      on.pointerdown={pen.press(event)}
      on.pointermove={pen.drag(event)}
      on.pointerup={pen.lift(event)}
      on.pointerleave={pen.leave()}
      on.pointercancel={pen.cancel(event)}
    >
      for i, group in tidying.grouping.groups key i {
        if tidying.shows_hints { <Guides group={group} number={i + 1}/> }
      }
      if tidying.spotlit is some(group) {
        for i, move in group.moves key i {
          <path
            class="halo family-{move.family % 5}"
            d={path_data(tidying.grouping.show(move.stroke, tidying.ease).points)}
          />
        }
      }
      for stroke in tidying.picture_on_sheet {
        if picking.picked.has(stroke.id) { <path class="picked" d={path_data(stroke.points)}/> }
      }
      <g class="picture">
        for stroke in tidying.picture_on_sheet {
          <Line
            look={stroke.style}
            points={stroke.points}
            opacity={if pen.crossed_out.has(stroke.id) { 0.15 } else { 1.0 }}
          />
        }
      </g>
      for i, ghost in tidying.ghosts_on_sheet key i {
        <GhostStroke ghost={ghost}/>
      }
      <g class="wet">
        if pen.wet_stroke is some((look, points)) { <Line look={look} points={points}/> }
      </g>
      if pen.shows_handles { <Handles/> }
      if pen.wet_loop is some(trail) { <path class="loop" d="{path_data(trail)}Z"/> }
      if studio.current.strokes.is_empty() and pen.wet_stroke is none {
        <text class="invitation" x="50%" y="50%">
          "Draw a butterfly, a face, or most of a flower"
        </text>
      }
    </svg>
  </div>
}

view Guides(group: Group, number: Int) {
  live guide = guide_for(group)
  live tag = studio.current.paper.keep_in(@guide.tag, 20.0)

  <g class="guide" class.left-as-drawn={group.is_left_as_drawn}>
    for i, (a, b) in @guide.lines key i {
      <line x1={a.x} y1={a.y} x2={b.x} y2={b.y}/>
    }
    if @guide.circle is some(radius) {
      <circle class="orbit" cx={@guide.center.x} cy={@guide.center.y} r={radius}/>
      <circle class="center" cx={@guide.center.x} cy={@guide.center.y} r="4"/>
    }
    <circle class="tag" cx={@tag.x} cy={@tag.y} r="14"/>
    <text x={@tag.x} y={@tag.y}>"{number}"</text>
  </g>
}

// Handles are the same size on any screen, so they need to know how large the sheet is.
view Handles() {
  var sheet_width = 1.0
  live paper = studio.current.paper
  live pixel = @paper.width / @sheet_width

  task measure_sheet {
    restart on @paper

    loop {
      @sheet_width = max(page.rect(".sheet")?.width else 1.0, 1.0)
      await Window.wait_for(["resize"])
    }
  }

  for i, handle in handles_for(tidying.objects, @paper, @pixel) key i {
    (center, place) = (handle.object.symmetry.center, handle.place)
    <line class="arm" x1={center.x} y1={center.y} x2={place.x} y2={place.y}/>
    <g
      class="handle grip-{handle.grip.name}"
      transform="translate({place.x} {place.y}) scale({@pixel})"
    >
      <title>{handle.grip.label}</title>
      <circle r={grip_radius}/>
      match handle.grip {
        :center => <path d="M-8 0H8M0 -8V8M-5.5 -2.5L-8 0L-5.5 2.5M5.5 -2.5L8 0L5.5 2.5M-2.5 -5.5L0 -8L2.5 -5.5M-2.5 5.5L0 8L2.5 5.5"/>
        :lines => <path d="M6 2.5A6.5 6.5 0 1 1 5.5 -3.5M6 -7.5V-3H1.5"/>
      }
    </g>
  }
}

view GhostStroke(ghost: Ghost) {
  <g
    class="ghostly"
    class.hovered={pen.hovered == ghost.plus}
    style.color={ghost.source.style.ink.color}
  >
    <g class="outline"><Line look={ghost.source.style} points={ghost.points}/></g>
    <g class="plus" transform="translate({ghost.plus.x} {ghost.plus.y})">
      <circle r={plus_radius}/>
      <path d="M-5.5 0H5.5M0 -5.5V5.5"/>
    </g>
  </g>
}

pub view Line(look: Style, points: [Point], ...path) {
  <path
    d={path_data(points)}
    stroke={look.ink.color}
    stroke-width={line_width}
    fill={if look.is_filled { look.ink.color } else { "none" }}
    fill-opacity={wash_opacity}
    ...
  />
}
