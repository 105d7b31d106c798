// What the views draw, worked out from the school and the day that's on show.
import browser
import locale
import ./rules/chains { Chain, suggest }
import ./rules/day { Seat }
import ./rules/seven_days { workloads_around }
import ./rules/yard { Horse, HorseId, Yard }
import ./rules/yard_list { sheet_for }
import ./state/calendar
import ./state/store

pub live yard = store.school.yard
pub live horses_by_name = sorted_horses(@yard)
live minute = calendar.now.minute_of(calendar.date)
pub live board = store.school.board_at(calendar.date, @minute)
pub live workloads = workloads_around(store.school, calendar.date)
pub live sheet = sheet_for(@board)
pub live chosen_or_held = store.school.plan_on(calendar.date).chosen_or_held()

// Timers stop while a device sleeps, and the list may be printed before the next one is due.
task notice_waking {
  loop {
    await Window.wait_for(["focus", "visibilitychange", "beforeprint"])
    calendar.read_clock()
    store.catch_up()
  }
}

fn sorted_horses(yard: Yard) -> List<(HorseId, Horse)> {
  var horses = yard.horses.map((id, horse) => (id, horse))
  locale.sort_by(edit horses, entry => entry.1.name)
  horses
}

// These undo no work that has already been done.
pub fn suggestions(seat: Seat, wanted: Size) -> List<Chain> {
  suggest(@board, seat, wanted, now: @minute, workloads: @workloads)
}
