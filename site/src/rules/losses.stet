// Who loses a horse by a change to the yard.
import time { Date }
import ./day { Ride }
import ./school { School }
import ./yard { RiderId }

// A rider who has lost their horse on a date.
pub data Loss { date: Date, rider: RiderId }

// The rider is still at the school, and no longer has a horse that they had on that day's board.
spec fn is_loss(before: School, after: School, loss: Loss) -> Bool {
  after.yard.riders.has(loss.rider) and any ride in before.rides_on(loss.date) {
    ride.seat.rider == loss.rider and every other in after.rides_on(loss.date) {
      other.seat != ride.seat or other.horse != ride.horse
    }
  }
}

// Returns the losses by date and time. `before` has to have its work recorded, so that the lessons
// which are over have left its boards.
pub fn losses_between(before: School, after: School) -> List<Loss> {
  claim every loss: Loss { result.has(loss) == is_loss(before, after, loss) }

  var losses = List<Loss>()
  dates = before.plans.keys().sorted()
  for at, date in dates {
    invariant every loss: Loss {
      losses.has(loss) == (dates[..at].has(loss.date) and is_loss(before, after, loss))
    }

    losses += losses_on(before, after, date)
  }

  losses
}

fn losses_on(before: School, after: School, date: Date) -> List<Loss> {
  claim every loss: Loss {
    result.has(loss) == (loss.date == date and is_loss(before, after, loss))
  }

  // There may be a year of days, so this makes no board that it can do without.
  chosen = before.plan_on(date).chosen
  if chosen.is_empty() { return [] }
  remaining = after.board_on(date).rides
  if chosen.all(ride => has_horse(remaining, ride)) { return [] }

  lost = before.board_on(date)
    .in_order()
    .filter(ride => after.yard.riders.has(ride.seat.rider) and not has_horse(remaining, ride))
  prove every ride in lost {
    is_loss(before, after, Loss { date, rider: ride.seat.rider })
  }

  lost.map(ride => Loss { date, rider: ride.seat.rider })
}

fn has_horse(rides: [Ride], ride: Ride) -> Bool {
  rides.any(other => other.seat == ride.seat and other.horse == ride.horse)
}
