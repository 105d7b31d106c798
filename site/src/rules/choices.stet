// Which horses a rider could have, best first, and why the others won't do.
import ./board { Board }
import ./day { Day, Ride, Seat }
import ./safety { Obstacle, can_join, horse_mismatch, mismatch, obstacle }
import ./seven_days { Workloads }
import ./yard { HorseId }

// Returns each horse and saddle that the seat could have, if no unfinished ride were in the way.
pub fn suitable_rides(day: Day, rides: [Ride], seat: Seat, workloads: Workloads) -> List<Ride> {
  horses_by_preference(day, rides, seat, workloads)
    .flat_map(horse => saddlings(day, rides, seat, horse))
    .filter(ride => obstacle(day, [], ride) is none)
}

// No limit is over 35,000, so shares that differ at all still differ in these units.
const share_scale = 35_000 * 35_000

// A rider's favourite comes first. Then come the horses nearest to their level, which saves the
// steady ones for beginners, and of those the one that has used the smallest share of its
// seven-day limit, or of seven allowances if it has none.
fn horses_by_preference(
  day: Day,
  rides: [Ride],
  seat: Seat,
  workloads: Workloads,
) -> List<HorseId> {
  rider = day.yard.riders[seat.rider]
  day.yard.horses.keys().sorted_by(id => {
    horse = day.yard.horses[id]
    used = day.work(rides, id) + (workloads.get(id) else 0)
    limit: Int = horse.seven_day_limit else (7 * horse.allowance)
    (rider.favourite != id, -horse.temperament.needs.rank, used * share_scale / limit)
  })
}

// A saddle that the horse already wears that day comes first, and then one that no other horse
// wears, since each saves the yard a change. After that, the lightest does.
fn saddlings(day: Day, rides: [Ride], seat: Seat, horse: HorseId) -> List<Ride> {
  claim every ride in result { ride.seat == seat }

  all_day = day.ridden() + rides
  fitting = day.yard.saddles_for(horse).map(saddle => Ride { seat, horse, saddle })
  fitting.filter(ride => mismatch(day, ride) is none).sorted_by(ride => {
    is_worn_here = all_day.any(other => other.saddle == ride.saddle and other.horse == horse)
    is_worn = all_day.any(other => other.saddle == ride.saddle)
    (not is_worn_here, is_worn, day.saddle(ride).weight)
  })
}

pub data RuledOut { key horse: HorseId, reason: Obstacle }
pub data Choices { free: List<Ride> = [], ruled_out: List<RuledOut> = [] }

// Sorts the horses by whether the seat could have them with nobody else moved.
pub fn choices_for(board: Board, seat: Seat, workloads: Workloads = Map()) -> Choices {
  claim every ride in result.free {
    ride.seat == seat and can_join(board.day, board.rides.filter(other => other.seat != seat), ride)
  }

  others = board.rides.filter(ride => ride.seat != seat)
  var choices = Choices {}
  for horse in horses_by_preference(board.day, others, seat, workloads) {
    ride = best_ride(board.day, others, seat, horse) catch reason {
      choices.ruled_out.push(RuledOut { horse, reason })
      continue
    }

    choices.free.push(ride)
  }

  choices
}

fn best_ride(day: Day, others: [Ride], seat: Seat, horse: HorseId) -> Ride {
  claim if succeeds and others.all(other => day.knows(other)) {
    result.seat == seat and can_join(day, others, result)
  }

  if horse_mismatch(day, seat, horse) is some(reason) { fail reason }
  if day.yard.saddles_for(horse).is_empty() { fail Obstacle.no_fitting_saddle }

  var reasons = List<Obstacle>()
  for ride in saddlings(day, others, seat, horse) {
    reasons.push(obstacle(day, others, ride) else return ride)
  }

  // The saddle is the least of the reasons, since finding another one wouldn't cure the rest.
  fail reasons.min_by(reason => reason is :saddle_busy(_) | :in_another_saddle(_))
    else Obstacle.too_heavy
}

// Returns the same ride in each saddle that it could have instead.
pub fn other_saddles(board: Board, ride: Ride) -> List<Ride> {
  saddlings(board.day, board.rides, ride.seat, ride.horse)
    .filter(other => other != ride and board.after([other]) is not none)
}
