// The bar along the top, and the tools beside the sheet.
import icons { Icon }
import widgets/menus { Menu, MenuItem }
import ./drawing { Ink }
import ./examples { Example }
import ./pen { Tool }
import ./saving
import ./studio
import ./tidying

pub view TopBar() {
  live is_blank = studio.current.strokes.is_empty()

  <header>
    <hgroup>
      <h1>"The Mirror You " <em>"Implied"</em></h1>
      <p class="muted">"Draw freehand. The page finds the symmetry you were aiming for."</p>
    </hgroup>
    <IconButton
      label="Undo"
      icon={icons.undo_2}
      disabled={not studio.can_undo}
      on.click={studio.undo()}
    />
    <IconButton
      label="Redo"
      icon={icons.redo_2}
      disabled={not studio.can_redo}
      on.click={studio.redo()}
    />
    <IconButton
      label={if tidying.shows_hints { "Hide guides and ghosts" } else { "Show guides and ghosts" }}
      icon={if tidying.shows_hints { icons.eye } else { icons.eye_off }}
      on.click={tidying.toggle_hints()}
    />
    <Menu class="ghost">
      view label() { "Examples" }
      for example in Example.all {
        <MenuItem on.click={studio.open_example(example)}>{example.label}</MenuItem>
      }
    </Menu>
    <button class="ghost" disabled={@is_blank} on.click={studio.start_sheet()}>
      <Icon name={icons.file_plus} class="wide-only"/>"New sheet"
    </button>
    <Menu class="save" disabled={@is_blank}>
      view label() { <Icon name={icons.download} class="wide-only"/>"Save" }
      <MenuItem on.click={saving.save_png()}>"PNG, for sharing"</MenuItem>
      <MenuItem on.click={saving.save_svg()}>"SVG, for editing"</MenuItem>
    </Menu>
  </header>
}

pub view Tools() {
  <div class="tools">
    <div role="group" aria-label="Tool">
      for tool in Tool.all {
        <IconButton
          label={tool.label}
          icon={icon_of(tool)}
          aria-pressed={pen.tool == tool}
          on.click={pen.choose_tool(tool)}
        />
      }
    </div>
    <div role="group" aria-label="Ink">
      for ink in Ink.all {
        <button
          class="plain swatch"
          style.color={ink.color}
          aria-label="{ink.label} ink"
          aria-pressed={pen.ink == ink}
          on.click={pen.choose_ink(ink)}
        ></button>
      }
    </div>
  </div>
}

fn icon_of(tool: Tool) -> icons.Drawing {
  match tool {
    :line => icons.pen_line
    :wash => icons.paintbrush
    :eraser => icons.eraser
    :pick => icons.lasso_select
  }
}

view IconButton(label: Str, icon: icons.Drawing, ...button) {
  <button class="ghost icon" aria-label={label} data-tip={label} ...><Icon name={icon}/></button>
}
