// The school that's saved in the browser, which every tab shares.
import browser
import json
import storage
import ../rules/sample { sample_school }
import ../rules/school { School }
import ./calendar
import ./history

// Whether this tab is saving.
pub type Status =
  | saving
  | unreadable  // What's saved is damaged, so the sample stands in until the next change.
  | failed      // The last save failed. Its changes are kept, and go with the next one.
  | overtaken   // Another tab has saved since one failed here, so this one saves nothing more.

const storage_key = "school"

var opened_on = calendar.today

// Undo would erase another tab's work, so a change from there clears the history.
live slot = storage.slot(
  storage_key,
  sample_school(@opened_on),
  shows_notice: false,
  on.outside_change: history.clear(),
)

// What was stored when this tab last looked, with no unsaved changes of its own.
var last_read: Text? = none

// An overtaken tab keeps its school here. The slot won't do, since it takes the other tab's as soon
// as Undo takes back what's unsaved.
var overtaken_school: School? = none

// Nothing reads this, but it listens for as long as the page lasts. The slot ignores other tabs
// while it has unsaved changes, so this is how a tab hears at once that it has been overtaken.
live other_tabs_listener = storage.watch(storage_key, on.outside_change: catch_up())

pub live school = @overtaken_school else @slot.value

// After a failed save, it's the changes that are at risk, so that comes ahead of any damaged text.
pub live status: Status = if @overtaken_school is not none {
  :overtaken
} else if @slot.has_failed {
  :failed
} else if @slot.is_unreadable {
  :unreadable
} else {
  :saving
}

// A tab that was frozen may have missed another's save. So whatever writes out what it has read,
// other than inside `save`, calls this first.
pub fn catch_up() {
  if @status == :overtaken { return }

  @slot.read_again()
  stored = Storage.get(:local, storage_key)
  if @status != :failed {
    @last_read = stored
  } else if stored != @last_read {
    @overtaken_school = @slot.value
  }
}

// Edits the newest saved school, or this tab's own if it has changes that couldn't be saved.
pub fn save<R: Owned, E>(make_change: pure fn(edit School) -> R fails E) -> R fails E {
  catch_up()
  var own = copy @overtaken_school else return @slot.change(make_change)
  outcome = make_change(edit own)
  @overtaken_school = own
  outcome
}

// Drops this tab's unsaved changes. The slot only lets go of those by saving, so it's given just
// what's there already. If this page can't write that, as when it's damaged, it starts afresh.
pub fn use_saved_school() {
  stored = Storage.get(:local, storage_key) else ""
  theirs = json.try_decode<School>(stored) else return window.location.reload()
  if json.encode(theirs) != stored { return window.location.reload() }

  @slot.set(theirs)
  @overtaken_school = none
  history.clear()
}

// Returns what's saved, if it can't be read.
pub fn damaged_text() -> Text? {
  if @status == :unreadable { Storage.get(:local, storage_key) } else { none }
}
