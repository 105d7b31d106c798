// How much of the day is planned, and the buttons that plan the rest.
import icons { Icon }
import widgets/toasts
import ../rules/board { Board }
import ../rules/fill { fill }
import ../state

pub view DayStatus(board: Board, on.add_lesson) {
  live waiting = board.waiting().size

  <div class="row">
    <p class="status" class.warning={@waiting > 0} class.success={@waiting == 0} role="status">
      if @waiting > 0 {
        "{@waiting} of {(@waiting + board.rides.size).with_noun("ride", "rides")} still without a horse"
      } else if board.rides.is_empty() {
        "Nobody is booked yet"
      } else {
        "Every rider has a horse"
      }
    </p>
    <button class="end" on.click={on.add_lesson()}><Icon name={icons.plus}/>"Add lesson"</button>
    <button class="primary" disabled={@waiting == 0} on.click={find_horses()}>
      <Icon name={icons.wand_sparkles}/>"Find horses"
    </button>
  </div>
}

fn find_horses() {
  rides = fill(state.board)
  left = state.board.waiting().size - rides.size
  state.make_moves(rides)

  found = if rides.is_empty() {
    "No free horse was found."
  } else {
    "Mounted {rides.size.with_noun("rider", "riders")}."
  }

  if left == 0 { return toasts.show(found, kind: :success) }
  toasts.show(
    "{found} Choose a rider who's still waiting, to see why and whether a swap would help.",
    duration: 10s,
  )
}
