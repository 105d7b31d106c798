import site
import widgets/toasts
import widgets/tooltips
import ./views/board_screen { BoardScreen }
import ./views/portrait { Portrait }

const config = site.Config { base: "./" }

view Page() {
  <div class="app">
    <header class="top-bar">
      <span class="name"><Portrait coat={:palomino}/>"Horse Board"</span>
    </header>
    <main><BoardScreen/></main>
    <toasts.ToastList/>
    <tooltips.Tooltips/>
  </div>
}
