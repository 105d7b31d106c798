// The dialog in which one rider is given a horse.
import ../rules/board { Board }
import ../rules/choices { RuledOut, choices_for, other_saddles }
import ../rules/day { Day, Ride, Seat }
import ../state
import ../state/commands
import ./chain_list { ChainList }
import ./modal { Modal }
import ./portrait { Portrait }
import ./reasons { explain }
import ./seven_day_figure { SevenDayFigure }

pub view HorsePicker(board: Board, seat: Seat, on.close) {
  live current = board.ride_of(seat)
  live choices = choices_for(board, seat, workloads: state.workloads)
  live free = @choices.free.filter(ride => ride.horse != @current?.horse)

  // The first suggestions are the free horses, which are listed already.
  live swaps = state.suggestions(seat, @choices.free.size + 3).filter(chain => chain.size > 1)

  fn choose(moves: [Ride]) {
    commands.make_moves(moves)
    on.close()
  }

  fn dismount() {
    commands.dismount(seat)
    on.close()
  }

  fn did_not_ride(ride: Ride) {
    commands.did_not_ride(seat.lesson, ride.horse)
    on.close()
  }

  rider = board.day.yard.riders[seat.rider]
  lesson = board.day.lessons[seat.lesson]

  <Modal
    title="A horse for {rider.name}"
    subtitle="{rider.level.label} · {lesson.title}, {lesson.hours()} · {lesson.points()} pts"
    on.close={on.close()}
  >
    if @current is some(ride) {
      <CurrentHorse
        board={board}
        ride={ride}
        on.dismount={dismount()}
        on.did_not_ride={did_not_ride(ride)}
      />
    }
    <section class="free">
      <h3>"Free and suitable"</h3>
      for ride in @free key ride.horse {
        <button class="plain option" on.click={choose([ride])}>
          <Figures
            day={board.day}
            ride={ride}
            work={board.work(ride.horse) + board.day.points_added(ride)}
          />
        </button>
      }
      if @free.is_empty() { <p class="muted">"No spare horse suits this rider."</p> }
    </section>
    if not @swaps.is_empty() {
      <section>
        <h3>"If others change"</h3>
        <ChainList board={board} chains={@swaps} on.choose={choose(value)}/>
      </section>
    }
    if not @choices.ruled_out.is_empty() {
      <Reasons day={board.day} ruled_out={@choices.ruled_out}/>
    }
  </Modal>
}

view CurrentHorse(board: Board, ride: Ride, on.dismount, on.did_not_ride) {
  <section class="current">
    <h3>"Riding now"</h3>
    <div class="option"><Figures day={board.day} ride={ride} work={board.work(ride.horse)}/></div>
    <div class="row" tabindex="-1">
      for other in other_saddles(board, ride) key other.saddle {
        <button class="small" on.click={commands.make_moves([other])}>
          "Use the {board.day.saddle(other).name}"
        </button>
      }
      <button class="small end" on.click={on.dismount()}>
        "Take off {board.day.horse(ride).name}"
      </button>
      if board.day.record.counts(ride) {
        <button class="small" on.click={on.did_not_ride()}>"Didn't ride"</button>
      }
    </div>
  </section>
}

// `work` is the horse's points for the day, with this ride included.
view Figures(day: Day, ride: Ride, work: Int) {
  horse = day.horse(ride)

  <Portrait coat={horse.coat}/>
  <span>
    <b>{horse.name}</b>
    <small>
      {horse.temperament.label}
      if day.rider(ride).favourite == ride.horse { " · favourite" }
    </small>
  </span>
  <span>
    "{day.load(ride)} of {horse.carrying_limit} kg"<small>"with the {day.saddle(ride).name}"</small>
  </span>
  <span>
    "{work} of {horse.allowance} pts"
    if day.seven_days.get(ride.horse) is some(seven) {
      <SevenDayFigure seven={seven} points={work}/>
    }
    <small>"with this lesson"</small>
  </span>
}

view Reasons(day: Day, ruled_out: [RuledOut]) {
  <section class="ruled-out">
    <h3>"Why not the others"</h3>
    <ul>
      for entry in ruled_out {
        horse = day.yard.horses[entry.horse]
        <li>
          <Portrait coat={horse.coat}/>
          <span><b>{horse.name}</b>" {explain(day, horse, entry.reason)}"</span>
        </li>
      }
    </ul>
  </section>
}
