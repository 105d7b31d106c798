// Finds horses for everyone who's waiting.
import ./board { Board }
import ./chains { suggest }
import ./choices { suitable_rides }
import ./day { Ride, Seat }

// Returns new rides for as many waiting riders as it can. It may rearrange its own picks to fit
// one more in, but it leaves alone those who already had a horse.
pub fn fill(board: Board) -> List<Ride> {
  var filled = copy board
  for seat in board.waiting().sorted_by(seat => suitable_horse_count(board, seat)) {
    chain = suggest(filled, seat, 1, pinned: board.rides).first() else continue
    filled = filled.after(chain) else panic("the board has already accepted this chain")
  }

  filled.rides.filter(ride => not board.rides.has(ride))
}

// The riders who are hardest to mount get first pick.
fn suitable_horse_count(board: Board, seat: Seat) -> Int {
  Set.of(suitable_rides(board.day, [], seat).map(ride => ride.horse)).size
}
