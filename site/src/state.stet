// The saved school, and the day that's on show.
import locale
import storage
import time { Date }
import ./rules/sample { sample_school }

fn local_today() -> Date { locale.local_date(Clock.now()) else time.date(Clock.now()) }

var opened_on = local_today()
pub var date = local_today()

live saved = storage.slot("school", sample_school(@opened_on))

pub live school = @saved.value
pub live board = @school.board_on(@date)
