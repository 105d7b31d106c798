import ../rules/board { Board }
import ../rules/day { Day, Ride, Seat }
import ../rules/safety { Obstacle, obstacle }
import ../rules/yard { Horse }

// Says why the horse that was chosen for a seat is no longer on the board.
pub fn what_went_wrong(board: Board, chosen_or_held: [Ride], seat: Seat) -> Text? {
  lost = try chosen_or_held.first_where(ride => ride.seat == seat)
  horse = try board.day.yard.horses.get(lost.horse)
  reason = try obstacle(board.day, board.rides, lost)
  "{horse.name} {explain(board.day, horse, reason)}"
}

// Says why a horse won't do, in words that follow its name. They never include a weight, since
// they also show on the board. The ride that's in the way may be ridden, with names since removed.
pub fn explain(day: Day, horse: Horse, reason: Obstacle) -> Text {
  match reason {
    :unknown => "can no longer take this ride"
    :lame => "is lame"
    :day_off => "has the day off"
    :above_level => "needs a rider who's at least {horse.temperament.needs.name}"
    :does_not_jump => "doesn't jump"
    :no_fitting_saddle => "needs a saddle that fits"
    :too_heavy => "would be over the carrying limit, with the saddle"
    :rider_busy(other) =>
      "can't have a rider who's on {day.horse_name(other.horse)} at {hours(day, other)}"
    :horse_busy(other) => "has {day.rider_name(other.seat.rider)} at {hours(day, other)}"
    :horse_resting(other) =>
      "needs {horse.rest_minutes} minutes' rest, and works at {hours(day, other)}"
    :saddle_busy(other) => "needs the {day.saddle_name(other.saddle)}, which is on {day.horse_name(other.horse)} at {hours(day, other)}"
    :in_another_saddle(other) =>
      "wears the {day.saddle_name(other.saddle)} at {hours(day, other)}, with no time to change"
    :has_worked(work) =>
      "needs {day.rest_after(work)} minutes' rest, and worked at {day.lessons[work.lesson].hours()}"
    :overworked => "hasn't enough allowance left"
    :over_seven_day_limit => "would be over the seven-day limit"
  }
}

fn hours(day: Day, ride: Ride) -> Text { day.lesson(ride).hours() }
