import site
import widgets/shortcuts { Command }
import widgets/toasts
import widgets/tooltips
import ./state { Direction }
import ./views/board_screen { BoardScreen }
import ./views/portrait { Portrait }
import ./views/undo_buttons { UndoButtons }

const config = site.Config { base: "./" }

const commands = [
  Command { id: Direction.back, label: "Undo", keys: "mod+z" },
  Command { id: Direction.forward, label: "Redo", keys: "mod+shift+z" },
]

view Page() {
  var keys = shortcuts.Listener()

  <div
    class="app"
    on.keydown={if @keys.press(event, commands) is some(direction) { state.step(direction) }}
  >
    <header class="top-bar dark">
      <span class="name"><Portrait coat={:palomino}/>"Horse Board"</span>
      <div class="tools"><UndoButtons/></div>
    </header>
    <main><BoardScreen/></main>
    <toasts.ToastList/>
    <tooltips.Tooltips/>
  </div>
}
