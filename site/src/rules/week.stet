// Each horse's work from Monday to Sunday. There's nothing here about a rider.
import time { Date }
import ./board { Board }
import ./record { Now }
import ./school { School }
import ./yard { HorseId }

pub fn week_of(date: Date) -> List<Date> {
  [0, 1, 2, 3, 4, 5, 6].filter_map(days => date.monday().plus_days(days))
}

// A lesson that's under way is `done` already, since it counts in full even if the horse leaves.
pub data DayWork { date: Date, done: Int, planned: Int, is_day_off: Bool, is_lame: Bool }

pub fn DayWork.points(self) -> Int { @done + @planned }

fn day_work(board: Board, horse: HorseId) -> DayWork {
  claim result.done + result.planned == board.work(horse)

  day = board.day
  done = day.work([], horse)
  DayWork {
    date: day.date,
    done,
    planned: board.work(horse) - done,
    is_day_off: day.is_day_off(day.yard.horses[horse]),
    is_lame: day.is_lame(horse),
  }
}

pub fn work_in_week(school: School, date: Date, now: Now) -> Map<HorseId, List<DayWork>> {
  boards = week_of(date).map(day => school.board_at(day, now.minute_of(day)))
  Map.of(school.yard.horses.keys(), horse => (horse, boards.map(board => day_work(board, horse))))
}
