// Which of a day's chosen rides are on its board. This is only for the prover.
import ./day { Day, Ride }
import ./safety { can_join, is_safe, points_used }
import ./yard { HorseId }

// Each ride in turn is kept if it can join those that were kept before it.
pub spec fn kept(day: Day, chosen: [Ride]) -> [Ride] {
  claim every ride in result { chosen.has(ride) and day.knows(ride) }

  // A ride is left off only if it would break a rule.
  claim every ride in chosen { result.has(ride) or not can_join(day, result, ride) }

  last = chosen.last() else return []
  earlier = kept(day, chosen[..chosen.size - 1])
  if can_join(day, earlier, last) { earlier + [last] } else { earlier }
}

pub proof fn only_a_broken_rule_leaves_a_ride_off(day: Day, chosen: [Ride], rides: [Ride]) {
  require rides == kept(day, chosen)
  claim every ride in chosen { rides.has(ride) or not can_join(day, rides, ride) }
}

pub proof fn next_can_join(day: Day, rides: [Ride], at: Int) {
  require 0 <= at < rides.size
  claim if is_safe(day, rides) { can_join(day, rides[..at], rides[at]) }
}

pub proof fn a_safe_plan_is_kept_whole(day: Day, rides: [Ride]) {
  require is_safe(day, rides)
  claim kept(day, rides) == rides

  start_is_kept(day, rides, rides.size)
}

proof fn start_is_kept(day: Day, rides: [Ride], count: Int) {
  require is_safe(day, rides) and 0 <= count <= rides.size
  claim kept(day, rides[..count]) == rides[..count]

  if count > 0 {
    start_is_kept(day, rides, count - 1)
    next_can_join(day, rides, count - 1)
  }
}

pub proof fn later_rides_push_none_off(day: Day, rides: [Ride], later: [Ride]) {
  claim every ride in kept(day, rides) { kept(day, rides + later).has(ride) }
  claim every horse: HorseId {
    points_used(day, kept(day, rides), horse) <= points_used(day, kept(day, rides + later), horse)
  }

  if not later.is_empty() {
    later_rides_push_none_off(day, rides, later[..later.size - 1])
  }
}

pub proof fn refused_rides_change_nothing(day: Day, rides: [Ride], refused: [Ride]) {
  require is_safe(day, rides)
  require every ride in refused { not can_join(day, rides, ride) }
  claim kept(day, rides + refused) == rides

  if refused.is_empty() {
    a_safe_plan_is_kept_whole(day, rides)
  } else {
    refused_rides_change_nothing(day, rides, refused[..refused.size - 1])
  }
}

proof fn safe_in_any_order(day: Day, rides: [Ride], shuffled: [Ride]) {
  require is_safe(day, rides) and is_permutation(shuffled, rides)
  claim is_safe(day, shuffled)
  claim every ride: Ride { can_join(day, shuffled, ride) == can_join(day, rides, ride) }
}

pub proof fn reads_back_in_any_order(
  day: Day,
  chosen: [Ride],
  shuffled: [Ride],
  remembered: [Ride],
) {
  require is_safe(day, kept(day, chosen)) and is_permutation(shuffled, kept(day, chosen))
  require every ride in remembered { chosen.has(ride) and not shuffled.has(ride) }
  claim kept(day, shuffled + remembered) == shuffled

  prove every ride in remembered { not kept(day, chosen).has(ride) }
  prove every ride in remembered { not can_join(day, kept(day, chosen), ride) }

  safe_in_any_order(day, kept(day, chosen), shuffled)
  refused_rides_change_nothing(day, shuffled, remembered)
}
