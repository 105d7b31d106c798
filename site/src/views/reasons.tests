import test_tabs { BrowserTab, css, open_tab, wait }
import ../page_tests/steps { amend, edit_lesson, mount_of, open_picker, remove }

with test_tabs

fn why_not(tab: BrowserTab, rider: Str) -> List<Text> {
  open_picker(tab, rider)
  reasons = tab.texts(css(".ruled-out li"))
  tab.click("Close")
  reasons
}

// Freya's saddle is then still on Fern. This leaves the clock at 11:31, when Fern's ride is over.
fn move_pole_clinic(tab: BrowserTab) {
  edit_lesson(tab, "Pole clinic", [("starts", "11:35")])
  wait(2h + 31m)
}

test "a reason names a rider who has ridden and been removed" {
  set_time_limit(120s)
  tab = open_tab("/")
  wait(7h)
  remove(tab, "Riders", "Elsie Tran")
  if each(false, true) { tab.reload() }
  expect why_not(tab, "Callum").has("Otter has Elsie Tran at 14:30–15:30")
}

test "a waiting rider's row stays, and names the removed horse that had their saddle" {
  set_time_limit(120s)
  tab = open_tab("/")
  move_pole_clinic(tab)
  remove(tab, "Horses", "Fern")
  if each(false, true) { tab.reload() }
  expect mount_of(tab, "Freya")
    == "Needs a horse Maple needs the Brown GP, which is on Fern at 10:30–11:30"
}

test "a reason names a saddle that has been ridden in and removed" {
  set_time_limit(120s)
  tab = open_tab("/")
  amend(tab, "Horses", "Fern", [("rest_minutes", "5")])
  move_pole_clinic(tab)
  remove(tab, "Saddles", "Brown GP")
  if each(false, true) { tab.reload() }
  expect why_not(tab, "Freya").has("Fern wears the Brown GP at 10:30–11:30, with no time to change")
}
