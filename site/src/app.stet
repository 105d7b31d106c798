import icons { Icon }
import site
import time { Date }
import widgets/dialog
import widgets/shortcuts { Command }
import widgets/tabs
import widgets/toasts
import widgets/tooltips
import ./state
import ./state/calendar
import ./state/history { Direction }
import ./state/store
import ./views/backups { Backups }
import ./views/board_screen { BoardScreen }
import ./views/horses_screen { HorsesScreen }
import ./views/portrait { Portrait }
import ./views/riders_screen { RidersScreen }
import ./views/saddles_screen { SaddlesScreen }
import ./views/save_warning { SaveWarning }
import ./views/undo_buttons { UndoButtons }
import ./views/week_screen { WeekScreen }
import ./views/welcome { Welcome }
import ./views/yard_sheet { PrintBar, YardSheet }

// No button can get around the check that a save erases nothing of another tab's.
claim never uses Storage.set except [store.save, store.use_saved_school]

const config = site.Config { base: "./" }

const commands = [
  Command { id: Direction.back, label: "Undo", keys: "mod+z" },
  Command { id: Direction.forward, label: "Redo", keys: "mod+shift+z" },
]

table Screen | label: Str {
  board      | "Board"
  week       | "Week"
  yard_list  | "Yard list"
  horses     | "Horses"
  riders     | "Riders"
  saddles    | "Saddles"
}

view Page() {
  var screen = Screen.board
  var shows_backups = false
  var keys = shortcuts.Listener()

  fn open_board(date: Date) {
    calendar.show_day(date)
    @screen = :board
  }

  <div
    class="app"
    on.keydown={if @keys.press(event, commands) is some(direction) { history.step(direction) }}
  >
    <header class="top-bar dark screen-only">
      <span class="name"><Portrait coat={:palomino}/>"Horse Board"</span>
      <tabs.Tabs
        id="screens"
        class="screens"
        aria-label="Screens"
        items={Screen.all}
        selected={@screen}
        on.select={@screen = value}
      >
        view label(item) { {item.label} }
      </tabs.Tabs>
      <div class="tools">
        <UndoButtons/>
        <button
          class="ghost icon"
          aria-label="Backups"
          data-tip="Backups"
          on.click={@shows_backups = true}
        >
          <Icon name={icons.archive}/>
        </button>
      </div>
    </header>
    <main>
      <tabs.Panel id="screens">
        <div class="screen-only">
          if store.status == :saving { <Welcome/> } else { <SaveWarning/> }
          match @screen {
            :board => <BoardScreen/>
            :week => <WeekScreen on.open_day={open_board(value)}/>
            :yard_list => <PrintBar/>
            :horses => <HorsesScreen/>
            :riders => <RidersScreen/>
            :saddles => <SaddlesScreen/>
          }
        </div>
        <div class.paper-only={@screen != :yard_list}>
          <YardSheet sheet={state.sheet} is_out_of_date={store.status == :overtaken}/>
        </div>
      </tabs.Panel>
    </main>
    <div class="screen-only">
      if @shows_backups { <Backups on.close={@shows_backups = false}/> }
      <dialog.ConfirmDialog/>
      <toasts.ToastList/>
      <tooltips.Tooltips/>
    </div>
  </div>
}
