// How much of the day is planned, and the buttons that plan the rest.
import icons { Icon }
import widgets/toasts
import ../rules/board { Board }
import ../rules/day { Seat }
import ../rules/lesson { clock }
import ../state
import ../state/commands

// Only this many waiting riders are named, so that the line stays short.
const max_named = 4

pub view DayStatus(board: Board, on.pick: Seat, on.add_lesson) {
  live waiting = board.waiting()
  live total = @waiting.size + board.all_rides().size
  live has_unmounted = board.day.seats().any(seat => board.ride_of(seat) is none)

  <div class="row">
    <p
      class="status"
      class.warning={not @waiting.is_empty()}
      class.success={@waiting.is_empty() and @total > 0}
      role="status"
    >
      if @waiting.is_empty() and @has_unmounted {
        "Nobody is waiting for a horse"
      } else if @total == 0 {
        "Nobody is booked yet"
      } else if @waiting.is_empty() {
        "Every rider has a horse"
      } else {
        "{@waiting.size} of {@total.with_noun("ride", "rides")} still without a horse"
      }
    </p>
    for seat in @waiting[..min(@waiting.size, max_named)] key seat {
      name = board.day.yard.riders[seat.rider].name
      <button class="small waiting" on.click={on.pick(seat)}>
        "{clock(board.day.lessons[seat.lesson].start)} {name}"
      </button>
    }
    <div class="row end">
      <button class="add" on.click={on.add_lesson()}><Icon name={icons.plus}/>"Add lesson"</button>
      <button class="primary" disabled={@waiting.is_empty()} on.click={find_horses()}>
        <Icon name={icons.wand_sparkles}/>"Find horses"
      </button>
    </div>
  </div>
}

fn find_horses() {
  rides = commands.find_horses()
  left = state.board.waiting().size

  found = if rides.is_empty() {
    "No free horse was found."
  } else {
    "Mounted {rides.size.with_noun("rider", "riders")}."
  }

  if left == 0 { return toasts.show(found, kind: :success) }
  toasts.show(
    "{found} Choose a rider who's still waiting, to see why and whether a swap would help.",
    duration: 10s,
  )
}
