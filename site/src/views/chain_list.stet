import ../rules/board { Board }
import ../rules/chains { Chain }
import ../rules/day { Ride }
import ../rules/lesson { clock }
import ./portrait { Portrait }

// Chains of replacements, each with a button that makes all of its moves.
pub view ChainList(board: Board, chains: [Chain], on.choose: Chain) {
  for chain in chains key chain[0].horse {
    horse = board.day.horse(chain[0]).name
    <div class="chain">
      <ol>
        for move in chain {
          <Move
            board={board}
            move={move}
            is_in_other_lesson={move.seat.lesson != chain[0].seat.lesson}
          />
        }
      </ol>
      <button
        aria-label="Use {horse} for {board.day.rider(chain[0]).name}"
        on.click={on.choose(chain)}
      >
        "Use {horse}"
      </button>
    </div>
  }
}

view Move(board: Board, move: Ride, is_in_other_lesson: Bool) {
  horse = board.day.horse(move)

  <li>
    <Portrait coat={horse.coat}/>
    <span>
      {board.day.rider(move).name}
      if is_in_other_lesson { ", at {clock(board.day.lesson(move).start)}," }
      match board.ride_of(move.seat) {
        none => " takes "
        some(before) if before.horse == move.horse => " stays on "
        some(before) => " moves from {board.day.horse_name(before.horse)} to "
      }
      <b>{horse.name}</b>
      <span class="muted">", in the {board.day.saddle(move).name}"</span>
    </span>
  </li>
}
