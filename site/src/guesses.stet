// The panel that lists what the page has found, and lets the person overrule it.
import icons { Icon }
import widgets/menus { Menu, RadioItem }
import ./curve { farthest, middle }
import ./ghosts { Ghost }
import ./grouping { Group }
import ./objects { OwnObject }
import ./pen
import ./sheet { Line }
import ./studio
import ./symmetry { all_kinds }
import ./tidying
import ./wishes { Choice, choice_at }

pub view Guesses() {
  live strokes = studio.current.strokes
  live left_alone = @strokes.count(stroke => not tidying.grouping.has(stroke.id))

  <aside aria-label="Best guesses" on.pointerleave={tidying.spotlight(none)}>
    <h2>"Best guesses"</h2>
    for index, group in tidying.grouping.groups key index {
      <Card
        group={group}
        index={index}
        ghosts={tidying.ghosts.filter(ghost => ghost.group == index)}
      />
    }
    <p class="muted summary" role="status">
      if tidying.is_looking {
        "Looking for symmetry…"
      } else if @strokes.is_empty() {
        "Draw freehand, lifting the pen between parts. Each mirror line or center that turns up is listed here."
      } else if tidying.grouping.groups.is_empty() {
        "Nothing pairs up yet. Try a second wing, or a third petal."
      } else if @left_alone == 0 {
        "Every stroke is in a group."
      } else if @left_alone == 1 {
        "1 stroke has no partner, and is left alone."
      } else {
        "{@left_alone} strokes have no partner, and are left alone."
      }
    </p>
    if tidying.grouping.groups.any(group => not group.is_left_as_drawn) {
      <p class="muted">
        "Use the slider to even the partners out."
        if not tidying.ghosts_on_sheet.is_empty() {
          if pen.tool == :pick {
            " With a pen, tap a dotted ghost to add it, or trace it."
          } else {
            " Tap a dotted ghost to add it, or trace it."
          }
        }
      </p>
    }
  </aside>
}

view Card(group: Group, index: Int, ghosts: [Ghost]) {
  <section
    class="guess"
    class.left-as-drawn={group.is_left_as_drawn}
    aria-label="Guess {index + 1}"
    on.pointerenter={tidying.spotlight(index)}
    on.pointerleave={tidying.spotlight(none)}
    on.keyup={tidying.tab_to(index)}
    on.focusout={tidying.tab_to(none)}
  >
    <div class="about">
      <Preview group={group} ghosts={ghosts}/>
      <div>
        <h3>
          <span class="tag">"{index + 1}"</span>
          <span class="name">{group.symmetry.kind.label()}</span>
        </h3>
        <p class="muted">
          if group.own is not none { <span class="badge primary">"Yours"</span> " " }
          {describe(group)}
        </p>
      </div>
    </div>
    if group.own is some(object) { <OwnChoices object={object}/> } else { <Choices group={group}/> }
    if not ghosts.is_empty() { <AddButton ghosts={ghosts}/> }
  </section>
}

view Choices(group: Group) {
  fn press(choice: Choice) { studio.wish(group, choice, tidying.grouping) }

  <div class="choices" role="group" aria-label="Read it as">
    for rank, kind in group.kinds() key kind.label() {
      <button
        class="small"
        aria-pressed={not group.is_left_as_drawn and kind == group.symmetry.kind}
        on.click={press(choice_at(group, rank))}
      >
        {kind.label()}
      </button>
    }
    <button class="small" aria-pressed={group.is_left_as_drawn} on.click={press(:as_drawn)}>
      "Leave as drawn"
    </button>
  </div>
}

view OwnChoices(object: OwnObject) {
  <div class="choices" role="group" aria-label="Read it as">
    <Menu class="small">
      view label() { "Symmetry" <Icon name={icons.chevron_down}/> }
      for kind in all_kinds() key kind.label() {
        <RadioItem checked={kind == object.symmetry.kind} on.click={studio.name_kind(object, kind)}>
          {kind.label()}
        </RadioItem>
      }
    </Menu>
    <button
      class="small"
      aria-pressed={object.is_left_as_drawn}
      on.click={studio.set_left_as_drawn(object, not object.is_left_as_drawn)}
    >
      "Leave as drawn"
    </button>
  </div>
  <div class="choices">
    <button class="small" on.click={pen.pick_again(object)}>"Change strokes"</button>
    <button class="small" on.click={studio.change_strokes(object, [])}>"Release"</button>
  </div>
}

// This is a view of its own, so that a claim can keep the card's other handlers from adding ghosts.
view AddButton(ghosts: [Ghost]) {
  <button class="complete" on.click={studio.accept_all(ghosts)}>
    <Icon name={icons.plus}/>"Add {ghosts.size.with_noun("missing stroke", "missing strokes")}"
  </button>
}

fn describe(group: Group) -> Text {
  unpartnered = group.moves.count(move => not move.has_partner)
  if unpartnered > 0 {
    verb = if unpartnered == 1 { "has" } else { "have" }
    return "{group.moves.size.with_noun("stroke", "strokes")}, {unpartnered} {verb} no partner"
  }

  if group.moves.size > 1 {
    return "{group.moves.size} strokes, {likeness(group.closeness)}"
  }

  if group.is_left_as_drawn {
    "1 stroke, left alone unless you choose a symmetry"
  } else {
    "1 stroke, evened against itself"
  }
}

fn likeness(closeness: F64) -> Str {
  if closeness >= 0.75 {
    "very alike"
  } else if closeness >= 0.45 {
    "fairly alike"
  } else {
    "loosely alike"
  }
}

// The figure as it would be if it were even and complete.
view Preview(group: Group, ghosts: [Ghost]) {
  live points = group.moves.flat_map(move => move.to) + ghosts.flat_map(ghost => ghost.points)
  live center = middle(@points)
  live radius = farthest(@points, @center) + 6.0

  <svg
    class="preview"
    viewBox="{@center.x - @radius} {@center.y - @radius} {2.0 * @radius} {2.0 * @radius}"
    aria-hidden="true"
  >
    for i, move in group.moves key i { <Line look={move.stroke.style} points={move.to}/> }
    <g opacity="0.35">
      for i, ghost in ghosts key i { <Line look={ghost.source.style} points={ghost.points}/> }
    </g>
  </svg>
}
