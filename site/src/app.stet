import widgets/dialog
import widgets/shortcuts { Command }
import widgets/toasts
import widgets/tooltips
import ./drawing { Drawing }
import ./examples { Example }
import ./ghosts
import ./guesses { Guesses }
import ./pen
import ./pick_bar { PickBar }
import ./sheet { Sheet }
import ./slider { Slider }
import ./studio
import ./toolbars { Tools, TopBar }
import ./work { Work }

// These claims cover every handler and task, including any that's added later.

// A ghost becomes a stroke only by a tap that went down on it, or by its card's button.
claim before Work.accept(_, ghost) {
  any pen.end_gesture(_) returned some(gesture) { gesture.is_tap_on(ghost) }
}

claim never uses Work.accept_all except [guesses.AddButton]
claim never uses ghosts.Ghost.accept except [Work.accept, Work.accept_all]

// Any other new stroke is the trail of a pen that has just been lifted, or is part of an example.
claim before Work.draw(_, style, points, _) {
  any pen.end_gesture(_) returned some(gesture) { gesture.drew(style, points) }
}

claim never uses Drawing.add except [Work.draw, ghosts.Ghost.accept, Example.draw]
claim never uses Work.draw except [pen.lift]
claim never uses Work.accept except [pen.lift]
claim never uses pen.lift except [sheet.Sheet]

// Nothing else changes the saved work, replaces it, or writes to the browser's storage.
claim never uses studio.change except [
  studio.add_stroke,
  studio.erase,
  studio.accept,
  studio.accept_all,
  studio.wish,
  studio.make_object,
  studio.name_kind,
  studio.change_strokes,
  studio.move_guide,
  studio.set_left_as_drawn,
  studio.replace_with,
]

claim never uses studio.replace_with except [studio.ask_to_replace]
claim never uses Storage.set except [studio.change, studio.undo, studio.redo]

// Undo doesn't outlast the visit, so what a person drew is replaced only once they've agreed.
claim before studio.replace_with(_) {
  Work.has_own_strokes returned false or dialog.confirm returned true
}

type Shortcut = undo | redo

const commands: List<Command<Shortcut>> = [
  Command { id: :undo, label: "Undo", keys: "mod+z" },
  Command { id: :redo, label: "Redo", keys: "mod+shift+z" },
  Command { id: :redo, label: "Redo", keys: "mod+y" },
]

fn run(shortcut: Shortcut) {
  match shortcut {
    :undo => studio.undo()
    :redo => studio.redo()
  }
}

view Page() {
  var listener = shortcuts.Listener()

  <main
    class="studio"
    on.keydown={if @listener.press(event, commands) is some(id) { run(id) }}
    on.keydown.escape={pen.drop_pick()}
  >
    <TopBar/>
    <Tools/>
    <Sheet/>
    if pen.tool == :pick { <PickBar/> }
    <Slider/>
    <Guesses/>
    <dialog.ConfirmDialog/>
    <tooltips.Tooltips/>
    <toasts.ToastList/>
  </main>
}
