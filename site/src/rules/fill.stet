// Finds horses for everyone who's waiting.
import ./board { Board, unmoved }
import ./chains { suggest }
import ./choices { suitable_rides }
import ./day { Ride, Seat }
import ./safety { is_safe }
import ./seven_days { Workloads }

// There's a search for each waiting rider, so each gives up sooner than a single one would.
const checks_each = 5000

// Returns new rides for as many waiting riders as it can. It may rearrange its own picks to fit
// one more in, but it leaves alone those who already had a horse.
pub fn fill(board: Board, workloads: Workloads = Map()) -> List<Ride> {
  claim every new in result {
    every ride in board.rides { new.seat != ride.seat }
  }

  claim is_safe(board.day, board.rides + result)

  var filled = copy board
  spec var added: [Ride] = []
  for seat in board.waiting().sorted_by(seat => suitable_horse_count(board, seat)) {
    invariant identical(filled.day, board.day)
    invariant filled.rides == board.rides + added
    invariant every new in added {
      every ride in board.rides { new.seat != ride.seat }
    }

    chain = suggest(filled, seat, 1, pinned: board.rides, checks: checks_each, workloads: workloads)
        .first()
      else continue
    prove unmoved(filled.rides, chain)
      == board.rides + added.filter(ride => chain.all(move => move.seat != ride.seat))
    spec added = added.filter(ride => chain.all(move => move.seat != ride.seat)) + chain
    filled = filled.after(chain) else panic("the board has already accepted this chain")
  }

  filled.rides.filter(ride => not board.rides.has(ride))
}

// The riders who are hardest to mount get first pick.
fn suitable_horse_count(board: Board, seat: Seat) -> Int {
  Set.of(suitable_rides(board.day, [], seat, Map()).map(ride => ride.horse)).size
}
