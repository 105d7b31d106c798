// The dialog that opens when a horse is marked lame.
import icons { Icon }
import locale
import ../rules/board { Board }
import ../rules/chains { max_moves }
import ../rules/day { Seat }
import ../rules/yard { HorseId }
import ../state
import ../state/commands
import ../state/store
import ./chain_list { ChainList }
import ./modal { Modal }

// `seats` are those that the horse had. Each stays listed once it's filled, to show what was done.
pub view Replacements(board: Board, horse: HorseId, seats: [Seat], on.close) {
  live later_days = store.school.days_booked_after(horse, board.day.date)
  live unfinished =
    seats.filter(seat => board.day.has_seat(seat) and board.day.phase(seat.lesson) != :over)

  name = board.day.yard.horses.get(horse)?.name else return

  <Modal
    title="{name} is lame"
    subtitle="Off work from this day on, until you mark {name} sound."
    on.close={on.close()}
  >
    for seat in @unfinished key seat {
      <Replacement board={board} seat={seat}/>
    }
    if seats.is_empty() and board.work(horse) == 0 {
      <p>"{name} had no lessons on this day."</p>
    } else if @unfinished.is_empty() {
      <p>"{name} has no more lessons on this day."</p>
    }
    if not @later_days.is_empty() {
      days = locale.list(@later_days.map(date => locale.date(date, style: :month_and_day)))
      <p class="alert warning">"{name}'s riders on {days} will need another horse too."</p>
    }
    <footer><button class="primary" on.click={on.close()}>"Done"</button></footer>
  </Modal>
}

view Replacement(board: Board, seat: Seat) {
  live chains = state.suggestions(seat, 3)

  lesson = board.day.lessons[seat.lesson]

  <section class="replacement" tabindex="-1">
    <h3>
      {board.day.yard.riders[seat.rider].name}<small>" {lesson.title}, {lesson.hours()}"</small>
    </h3>
    if board.ride_of(seat) is some(ride) {
      <p class="alert success" role="status">
        <Icon name={icons.check}/>
        "Now on {board.day.horse_name(ride.horse)}, in the {board.day.saddle_name(ride.saddle)}."
      </p>
    } else if @chains.is_empty() {
      <p class="alert warning">
        "No safe replacement was found in {max_moves} moves or fewer. Choose this rider on the board to see what rules out each horse."
      </p>
    } else {
      <ChainList board={board} chains={@chains} on.choose={commands.make_moves(value)}/>
    }
  </section>
}
