// The time by the device's clock, and the day that's on show.
import locale
import page
import time { Date }
import ../rules/record { Now }

fn local_now() -> Now {
  moment = Clock.now()
  Now {
    date: locale.local_date(moment) else time.date(moment),
    minute: ((moment.ms() / 60_000) + Window.utc_offset_minutes()).floor_mod(24 * 60),
  }
}

pub var now = local_now()
pub live today = @now.date

// This is the day on show.
pub var date = local_now().date

// This is true from when the day on show stops being today, until the page has turned.
var is_behind = false

pub fn read_clock() {
  latest = local_now()
  if latest.date != @today and @date == @today { @is_behind = true }
  @now = latest
}

task follow_the_clock {
  loop {
    await sleep(Duration.from_ms(60_000 - Clock.now().ms().floor_mod(60_000)))
    read_clock()
  }
}

// An open dialog is about the day on show, so that stays until it closes.
task turn_to_today {
  run while @is_behind

  await next_draw()
  while page.exists("dialog[open]") { await Window.wait_for_match("dialog[open]") }
  (@date, @is_behind) = (@today, false)
}

pub fn show_day(day: Date) { @date = day }
