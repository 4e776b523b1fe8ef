import widgets/shortcuts { Command }
import widgets/toasts
import widgets/tooltips
import ./ghosts
import ./guesses { Guesses }
import ./pen
import ./sheet { Sheet }
import ./slider { Slider }
import ./studio
import ./toolbars { Tools, TopBar }

// These claims cover every handler and task, including any that's added later.

// A ghost becomes a stroke only by a tap that went down on it, or by the button on its guess's card.
claim before studio.accept(ghost) {
  any pen.end_gesture(_) returned some(gesture) { gesture.is_tap_on(ghost) }
}

claim never uses ghosts.Ghost.accept except [studio.accept, studio.accept_all]
claim never uses studio.accept_all except [guesses.Card]

// Any other new stroke is the trail of a pen that has just been lifted.
claim before studio.add_stroke(style, points) {
  any pen.end_gesture(_) returned some(gesture) { gesture.drew(style, points) }
}

claim never uses studio.add_stroke except [pen.lift]
claim never uses studio.accept except [pen.lift]
claim never uses pen.lift except [sheet.Sheet]

type Shortcut = undo | redo

const commands: List<Command<Shortcut>> = [
  Command { id: :undo, label: "Undo", keys: "mod+z" },
  Command { id: :redo, label: "Redo", keys: "mod+shift+z" },
  Command { id: :redo, label: "Redo", keys: "mod+y" },
]

fn run(shortcut: Shortcut) {
  match shortcut {
    :undo => studio.undo()
    :redo => studio.redo()
  }
}

view Page() {
  var listener = shortcuts.Listener()

  <main class="studio" on.keydown={if @listener.press(event, commands) is some(id) { run(id) }}>
    <TopBar/>
    <Tools/>
    <Sheet/>
    <Slider/>
    <Guesses/>
    <tooltips.Tooltips/>
    <toasts.ToastList/>
  </main>
}
