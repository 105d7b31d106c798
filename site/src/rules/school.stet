// All that the page saves: the yard, and what has been planned for each day. This file reads and
// sets a day's board, and its parts make the changes.
import json { Json }
import time { Date }
import ./board { Board, unmoved }
import ./day { Day, Ride, Seat }
import ./fill { fill }
import ./kept {
  a_safe_plan_is_kept_whole, kept, later_rides_push_none_off, only_a_broken_rule_leaves_a_ride_off,
  reads_back_in_any_order, refused_rides_change_nothing,
}
import ./lesson { Lesson, LessonId }
import ./losses { Loss, losses_between }
import ./other_days {
  a_day_that_fits_spares_the_others, a_day_with_its_board_first_fits, day_fits, figures_stay,
  is_day_of, kept_alike, kept_in, spares_other_days,
}
import ./passing_time { time_alone_makes_no_room, unfinished }
import ./plan { Plan, Refusal }
import ./record { Now, Record }
import ./returns {
  a_whole_board_counts_truly, all_recalled, distant_days_stay_recalled, could_return_alike,
  counts_truly, is_recalled, makes_no_room, more_work_makes_no_room,
}
import ./safety { can_join, is_safe }
import ./school_specs {
  changes_only_plan, changes_only_rides, forgets_no_ride, is_full, is_still_planned,
  keeps_other_plans, keeps_recorded_work, rewrites_work, shows, takes_no_ride_off,
}
import ./seven_days { has_figures, reach, seven_days_around, workloads_around }
import ./yard { Horse, HorseId, RiderId, SaddleId, Yard }

part school/change, school/recording, school/day_edits, school/yard_edits, school/recall

pub data School { yard: Yard, plans: Map<Date, Plan>, is_sample: Bool = false }
pub School is Json

pub fn School.new() -> School { School { yard: Yard {}, plans: Map() } }

pub fn School.plan_on(self, date: Date) -> Plan { @plans.get(date) else Plan {} }

// This knows nothing of the other days, and so of any seven-day limit.
pub fn School.day_alone(self, date: Date) -> Day {
  plan = @plan_on(date)
  Day { date, yard: @yard, lessons: plan.lessons, record: plan.record }
}

fn School.day_on(self, date: Date) -> Day {
  claim result.date == date and is_day_of(self, result)

  Day { ..@day_alone(date), seven_days: seven_days_around(self, date) }
}

// The unfinished rides that are on a date's board, whenever it's read.
pub spec fn School.rides_on(self, date: Date) -> [Ride] {
  kept_in(self, date, @plan_on(date).chosen)
}

// Returns the board as it was when the day's work was last recorded.
pub fn School.board_on(self, date: Date) -> Board {
  claim result.day.date == date and identical(result.day.yard, @yard)
  claim if @plans.get(date) is some(plan) { identical(result.day.lessons, plan.lessons) }
  claim if not @plans.has(date) { result.day.lessons.is_empty() }
  claim identical(result.day.record, @plan_on(date).record)
  claim is_day_of(self, result.day)
  claim result.rides == @rides_on(date)

  day = @day_on(date)
  proof kept_alike(self, day, @plan_on(date).chosen)
  Board(day, @plan_on(date).chosen)
}

// Returns the board as it is at this minute of its day.
pub fn School.board_at(self, date: Date, minute: Int) -> Board {
  claim result.day.date == date and identical(result.day.yard, @yard)
  claim identical(result.day.lessons, @plan_on(date).lessons)
  claim has_figures(self, date, result.day.seven_days)
  claim identical(result.day.record, @board_on(date).record_at(minute))
  claim every ride in result.rides { is_still_planned(@plan_on(date), ride, minute) }
  claim every ride: Ride {
    if is_still_planned(@plan_on(date), ride, minute) {
      result.rides.has(ride) or not can_join(result.day, result.rides, ride)
    }
  }

  claim if is_recalled(self, date, minute) and @plan_on(date).record.has_no_repeats() {
    every ride in @plan_on(date).held {
      @plan_on(date).is_over(ride.seat.lesson, minute)
        or not can_join(result.day, result.rides, ride)
    }
  }

  var plan = @plan_on(date)
  recorded = @board_on(date)
  plan.record_work(recorded, minute)
  prove every ride: Ride {
    plan.chosen.has(ride) == is_still_planned(@plan_on(date), ride, minute)
  }

  spec chosen = plan.chosen
  proof if recorded.day.record.has_no_repeats() {
    prove chosen == unfinished(recorded.day, @plan_on(date).chosen, minute)
    kept_alike(self, recorded.day, @plan_on(date).chosen)
    time_alone_makes_no_room(recorded.day, @plan_on(date).chosen, plan.record)
    could_return_alike(self, recorded.day)
  }

  board = Board(Day { ..recorded.day, record: plan.record }, plan.chosen)
  prove board.rides == kept(board.day, chosen)
  proof only_a_broken_rule_leaves_a_ride_off(board.day, chosen, board.rides)
  board
}

pub fn School.days_booked_after(self, horse: HorseId, after: Date) -> List<Date> {
  @plans.keys()
    .filter(date => date > after and @plans[date].chosen_or_held().any(ride => ride.horse == horse))
    .sorted()
}

// Makes the board's rides its day's chosen ones, ahead of any that are remembered.
fn School.set_board(edit self, board: Board) {
  proved require is_day_of(self, board.day)
  claim shows(old self, self, board.day.date, board.rides)
  claim changes_only_rides(old self, self, board.day.date)
  claim spares_other_days(old self, self, board.day.date)
  claim counts_truly(self, board.day.date) and forgets_no_ride(old self, self)
  claim every ride in @plan_on(board.day.date).held {
    (old self).plan_on(board.day.date).has_saved(ride) and not board.rides.has(ride)
  }

  claim if is_full(board, (old self).plan_on(board.day.date).chosen) {
    @rides_on(board.day.date) == board.rides
  }

  spec date = board.day.date
  spec remembered = unmoved(@plan_on(date).chosen, board.rides)
    .filter(ride => not @yard.has_seven_day_limit(ride.horse))
  proof if is_full(board, @plan_on(date).chosen) {
    refused_rides_change_nothing(board.day, board.rides, remembered)
  }

  @plans.get_or_insert(board.day.date, Plan {}).put_first(board.rides, @yard)
  prove @plans[board.day.date].chosen == board.rides + remembered
  proof figures_stay(old self, self, board.day)
  prove @rides_on(board.day.date) == kept(board.day, board.rides + remembered)
  proof a_safe_plan_is_kept_whole(board.day, board.rides)
  proof later_rides_push_none_off(board.day, board.rides, remembered)
  proof a_day_with_its_board_first_fits(self, board.day, board.rides, remembered)
  proof a_day_that_fits_spares_the_others(old self, self, date)
}

// The school has changed since this was offered, as it can in another tab.
pub data NoLongerPossible {}
