// Short chains of replacements. The first move gives a rider a horse, and each later move finds
// something else for a rider who has just given up a horse or a saddle.
import ./board { Board, unmoved }
import ./choices { suitable_rides }
import ./day { Day, Ride, Seat }
import ./safety { Obstacle, is_safe, obstacle }
import ./seven_days { Workloads }

// A longer chain is more than anyone wants to explain in the yard.
pub const max_moves = 3

// A search gives up after this many checks, so that an overbooked day can't freeze the page.
const max_checks = 100_000

pub type Chain = List<Ride>

// Returns up to `wanted` ways to mount a seat's rider, shortest first, each on a different horse.
// None of them moves a ride that's in `pinned`, or in another lesson that has begun by the minute
// `now`. Once the seat's own lesson has begun its riders may still swap, since a horse can go lame
// during it, but the other riders' horses all stay in it. There are none for a lesson that's over.
pub fn suggest(
  board: Board,
  seat: Seat,
  wanted: Size,
  pinned: [Ride] = [],
  now: Int = 0,
  checks: Size = max_checks,
  workloads: Workloads = Map(),
) -> List<Chain> {
  claim every chain in result { is_safe(board.day, unmoved(board.rides, chain) + chain) }
  claim every chain in result { 1 <= chain.size <= 3 and chain[0].seat == seat }
  claim every chain in result {
    every move in chain {
      every ride in pinned { move.seat != ride.seat }
    }
  }

  claim every chain in result {
    every move in chain {
      every ride in board.begun_in_other_lessons(seat, now) { move.seat != ride.seat }
    }
  }

  claim every chain in result {
    keeps_horses_in_lessons(chain, board.all_begun_except(seat, now))
  }

  claim if board.day.phase(seat.lesson) == :over { result.is_empty() }

  if board.day.phase(seat.lesson) == :over { return [] }

  fixed = pinned + board.begun_in_other_lessons(seat, now)
  begun = board.all_begun_except(seat, now)

  // The search only proposes. A chain is offered once the board has accepted it.
  var offered = List<Chain>()
  for chain in search(board, seat, wanted, fixed, begun, checks, workloads) {
    is_for_seat = 1 <= chain.size <= max_moves and chain[0].seat == seat
    spares_pinned = chain.all(move => fixed.all(ride => move.seat != ride.seat))
    if is_for_seat
        and spares_pinned
        and keeps_horses_in_lessons(chain, begun)
        and board.after(chain) is not none {
      offered.push(chain)
    }
  }

  offered
}

// Returns whether each of these rides' horses is still in that lesson after the chain.
fn keeps_horses_in_lessons(chain: [Ride], begun: [Ride]) -> Bool {
  begun.all(ride => {
    chain.all(move => move.seat != ride.seat)
      or chain.any(move => move.horse == ride.horse and move.seat.lesson == ride.seat.lesson)
  })
}

fn search(
  board: Board,
  seat: Seat,
  wanted: Size,
  pinned: [Ride],
  begun: [Ride],
  checks: Size,
  workloads: Workloads,
) -> List<Chain> {
  others = board.rides.filter(ride => ride.seat != seat)
  var state = Search {
    pinned: copy pinned,
    begun: copy begun,
    workloads: copy workloads,
    checks_left: checks,
  }

  var found = List<Chain>()
  for length in 1..=max_moves {
    start = Attempt { rides: copy others, spare_moves: length - 1 }
    for first in suitable_rides(board.day, others, seat, workloads) {
      if found.size == wanted { return found }
      if found.any(chain => chain[0].horse == first.horse) { continue }
      found.push(state.place(board, start, first) else continue)
    }
  }

  found
}

type Search {
  pinned: List<Ride>,
  begun: List<Ride>,
  workloads: Workloads,
  checks_left: Int,
  candidates: Map<Seat, List<Candidate>> = Map(),  // These are worked out once for each seat.
}

// A chain that's partly made. `rides` is the board so far, and includes the `moves`.
type Attempt { rides: List<Ride>, moves: Chain = [], displaced: List<Ride> = [], spare_moves: Int }

// Adds a ride, displacing whoever is in its way, and then finishes the chain.
fn Search.place(edit self, board: Board, attempt: Attempt, ride: Ride) -> Chain? {
  if @checks_left == 0 { return none }
  @checks_left -= 1

  reason = obstacle(board.day, attempt.rides, ride) else return @finish(board, Attempt {
    ..attempt,
    rides: attempt.rides + [ride],
    moves: attempt.moves + [ride],
  })

  if attempt.spare_moves == 0 { return none }
  for other in in_the_way(attempt.rides, ride, reason) {
    if attempt.moves.has(other) or @pinned.has(other) { continue }
    if @place(board, attempt.displacing(other), ride) is some(chain) { return chain }
  }

  none
}

fn Search.finish(edit self, board: Board, take attempt: Attempt) -> Chain? {
  lost = attempt.displaced.pop()
    else return if keeps_horses_in_lessons(attempt.moves, @begun) { attempt.moves } else { none }
  candidates = @candidates
    .get_or_insert_by(lost.seat, () => replacements(board, lost, @workloads))
    .filter(candidate => attempt.might_allow(candidate))
  for candidate in candidates {
    if @place(board, attempt, candidate.ride) is some(chain) { return chain }
  }

  none
}

// Returns the rides of which at least one would have to go, to clear this obstacle.
fn in_the_way(rides: [Ride], ride: Ride, reason: Obstacle?) -> List<Ride> {
  match reason {
    some(:horse_busy(other) | :horse_resting(other)) => [other]
    some(:saddle_busy(other) | :in_another_saddle(other)) => [other]
    some(:overworked | :over_seven_day_limit) => rides.filter(other => other.horse == ride.horse)
    else => []
  }
}

// A ride for a displaced rider, and what's in its way before anyone else has moved.
type Candidate { ride: Ride, blockers: List<Ride> }

// A displaced rider keeps their horse if a change of saddle is enough.
fn replacements(board: Board, lost: Ride, workloads: Workloads) -> List<Candidate> {
  others = board.rides.filter(ride => ride != lost)
  suitable_rides(board.day, board.rides, lost.seat, workloads)
    .sorted_by(ride => ride.horse != lost.horse)
    .map(ride => Candidate {
      ride,
      blockers: in_the_way(others, ride, obstacle(board.day, others, ride)),
    })
}

// A chain that can displace nobody else is stuck with the blockers that it hasn't moved. That rules
// out nearly every candidate on a busy day, without spending a check.
fn Attempt.might_allow(self, candidate: Candidate) -> Bool {
  @spare_moves > 0
    or candidate.blockers.is_empty()
    or candidate.blockers.any(
      other => @displaced.has(other) or @moves.any(move => move.seat == other.seat)
    )
}

fn Attempt.displacing(self, other: Ride) -> Attempt {
  Attempt {
    rides: @rides.filter(ride => ride != other),
    moves: @moves,
    displaced: @displaced + [other],
    spare_moves: @spare_moves - 1,
  }
}
