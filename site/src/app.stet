import widgets/shortcuts { Command }
import widgets/toasts
import widgets/tooltips
import ./guesses { Guesses }
import ./sheet { Sheet }
import ./slider { Slider }
import ./studio
import ./toolbars { Tools, TopBar }

type Shortcut = undo | redo

const commands: List<Command<Shortcut>> = [
  Command { id: :undo, label: "Undo", keys: "mod+z" },
  Command { id: :redo, label: "Redo", keys: "mod+shift+z" },
  Command { id: :redo, label: "Redo", keys: "mod+y" },
]

fn run(shortcut: Shortcut) {
  match shortcut {
    :undo => studio.undo()
    :redo => studio.redo()
  }
}

view Page() {
  var listener = shortcuts.Listener()

  <main class="studio" on.keydown={if @listener.press(event, commands) is some(id) { run(id) }}>
    <TopBar/>
    <Tools/>
    <Sheet/>
    <Slider/>
    <Guesses/>
    <tooltips.Tooltips/>
    <toasts.ToastList/>
  </main>
}
