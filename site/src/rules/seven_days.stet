// A horse's work across seven days in a row, as it's seen from one of them.
import time { Date }
import ./yard { HorseId }

// `elsewhere` is the work on the other six days, in the busiest seven that include this one.
pub data SevenDays { limit: Int, elsewhere: Int }

// The same work for every horse, whether or not it has a limit. It's only for sharing the work out.
pub type Elsewhere = Map<HorseId, Int>

// Seven days that include a date reach this far before it, and this far after.
pub const reach = 6

// Returns the thirteen days that have this date in the middle, apart from the date itself and any
// that are off the end of the calendar.
pub fn days_around(date: Date) -> List<Date?> {
  List.filled_by(2 * reach + 1, at => if at == reach { none } else { date.plus_days(at - reach) })
}

// Given the points on each of those days, returns the most in any seven in a row.
pub fn busiest_seven(points: [Int]) -> Int {
  var most = 0
  for first in 0..=reach { most = max(most, points[first..first + 7].sum()) }
  most
}

expect busiest_seven([1, 2, 0, 0, 0, 0, 0, 0, 0, 0, 0, 0, 0]) == 3
expect busiest_seven([0, 0, 0, 0, 0, 0, 0, 0, 0, 0, 0, 2, 1]) == 3
expect busiest_seven([0, 0, 0, 4, 0, 0, 0, 0, 0, 2, 1, 0, 0]) == 6
