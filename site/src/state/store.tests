// Saving: a damaged school, a save that fails, and a tab that another overtakes.
import json
import test_tabs { BrowserTab, css, open_blank_tab, open_tab, wait }
import ../page_tests/steps {
  amend, edit_lesson, give_horse, go_to, march, mark_lame, mount_of, press_all_but_last, printed,
  save_school, saved_school,
}
import ../views/backups { choose_backup, old_save }
import ../views/make_room { forget, lessons_on, open_on, plan_march }

with test_tabs

test "a saved school that can't be read is reported, and isn't lost" {
  tab = open_blank_tab()
  tab.store(:local, "school", "damaged")
  tab.visit("/")
  expect tab.has_text(css(".alert"), "couldn't be read")
  tab.click("Find horses")
  expect tab.stored(:local, "school.unread") == "damaged"
}

test "a failed save is reported until one works" {
  tab = open_tab("/")
  tab.set_storage_full(true)
  tab.click("Find horses")
  expect tab.has_text(css(".alert"), "couldn't save")
  tab.set_storage_full(false)
  tab.click("Undo")
  expect not tab.is_visible(css(".alert"))
}

test "changes that couldn't be saved are still there to add to, to undo and to download" {
  tab = open_tab("/")
  give_horse(tab, "Ruby", "Bramble")
  tab.set_storage_full(true)
  give_horse(tab, "Callum", "Fern")
  edit_lesson(tab, "Lead rein", [("title", "Tiny tots")])
  give_horse(tab, "Zara", "Domino")
  tab.click("Undo")
  expect mount_of(tab, "Callum") == "Fern Brown GP" and mount_of(tab, "Zara") == "Needs a horse"
  tab.click("Backups")
  tab.click("Download")
  expect tab.downloads()[0].body.contains("Tiny tots")
}

test "a failed save is reported in sight, however far the page is scrolled" {
  tab = open_tab("/")
  tab.resize(each(390, 1280), 600)
  tab.set_storage_full(true)
  give_horse(tab, "Ruby", "Bramble")
  alert = tab.bounding_box(css(".alert"))
  expect 0.0 <= alert.y and alert.y + alert.height <= 600.0
}

test "a backup that's restored over damaged text is what's downloaded, even if it couldn't be saved" {
  tab = open_tab("/")
  tab.store(:local, "school", "damaged")
  tab.set_storage_full(each(false, true))
  choose_backup(tab, old_save)
  tab.click("Replace it")
  tab.click("Download")
  expect not tab.texts(css(".alert")).any(it => it.contains("couldn't be read"))
  expect tab.downloads()[0].text().contains("Star")
}

test "making room after a failed save keeps the change that couldn't be saved" {
  set_time_limit(120s)
  tab = open_on(plan_march(), 20)
  tab.set_storage_full(true)
  give_horse(tab, "Callum", "Fern")
  forget(tab, "18", "Forget 1 day")
  expect tab.has_text(css(".alert"), "couldn't save")
  tab.set_storage_full(false)
  forget(tab, "0", "Forget 2 days")
  expect not tab.is_visible(css(".alert"))
  tab.reload()
  expect mount_of(tab, "Callum") == "Fern Brown GP" and lessons_on(tab, [1, 2, 8]) == [0, 0, 0]
}

// Returns a tab that couldn't save Callum's horse, and another that has since marked Raven lame.
fn overtaken_tabs() -> (BrowserTab, BrowserTab) {
  office = open_tab("/")
  amend(office, "Riders", "Arlo Reid", [("weight", "32")])
  office.set_storage_full(true)
  give_horse(office, "Callum", "Fern")
  expect office.has_text(css(".alert"), "couldn't save")
  office.set_storage_full(false)

  barn = open_tab("/")
  mark_lame(barn, "Raven")
  (office, barn)
}

fn has_raven_lame(tab: BrowserTab) -> Bool {
  tab.texts(css(".seat", showing: "Tomas")).count(it => it.contains("Needs a horse Raven is lame"))
    == 2
}

test "after a failed save, Undo, Redo and Find horses leave another tab's lame horse lame" {
  set_time_limit(120s)
  (office, barn) = overtaken_tabs()
  for button in ["Undo", "Redo", "Find horses"] {
    office.click(button)
    expect has_raven_lame(barn)
    barn.reload()
    expect has_raven_lame(barn)
  }
}

fn says_it_is_overtaken(tab: BrowserTab) -> Bool {
  tab.texts(css(".alert")).any(it => it.starts_with("Another tab has changed the school"))
}

test "an overtaken tab says why it can't save, on paper too, and goes on saying so" {
  set_time_limit(120s)
  (office, barn) = overtaken_tabs()
  for button in ["Next week", "Undo", "Redo", "Find horses"] {
    office.click(button)
    expect says_it_is_overtaken(office) and not office.screen().contains("make room")
    expect printed(office).contains("This list is out of date.")
  }

  expect not barn.is_visible(css(".alert")) and not printed(barn).contains("out of date")
}

test "of two tabs whose saves failed, the first to save again overtakes the other" {
  set_time_limit(120s)
  office = open_tab("/")
  amend(office, "Riders", "Arlo Reid", [("weight", "32")])
  barn = open_tab("/")
  for (tab, rider) in [(office, "Callum"), (barn, "Ruby")] {
    tab.set_storage_full(true)
    give_horse(tab, rider, "Fern")
    expect tab.has_text(css(".alert"), "couldn't save")
  }

  for tab in [office, barn] { tab.set_storage_full(false) }
  give_horse(office, "Zara", "Domino")
  expect not office.is_visible(css(".alert"))
  expect says_it_is_overtaken(barn) and mount_of(barn, "Ruby") == "Fern Brown GP"

  barn.click("Use the saved school")
  expect ["Callum", "Zara", "Ruby"].map(rider => mount_of(barn, rider))
    == ["Fern Brown GP", "Domino Wide cob", "Needs a horse"]
}

test "a tab that has used the saved school isn't overtaken by the same save again" {
  set_time_limit(120s)
  (office, barn) = overtaken_tabs()
  office.click("Use the saved school")
  office.set_storage_full(true)
  give_horse(office, "Zara", "Domino")
  expect office.has_text(css(".alert"), "couldn't save") and not says_it_is_overtaken(office)

  office.set_storage_full(false)
  give_horse(office, "Callum", "Fern")
  expect not office.is_visible(css(".alert")) and has_raven_lame(barn)
  expect ["Zara", "Callum"].map(rider => mount_of(barn, rider))
    == ["Domino Wide cob", "Fern Brown GP"]
}

test "an overtaken tab downloads its own school, and saves as usual once it uses the saved one" {
  set_time_limit(120s)
  (office, barn) = overtaken_tabs()
  office.click("Backups")
  office.click("Download")
  office.click("Close")
  phone = open_tab("/", browser: "phone")
  phone.store(:local, "school", office.downloads()[0].text())
  expect mount_of(phone, "Callum") == "Fern Brown GP" and not has_raven_lame(phone)

  go_to(office, "Riders")
  office.set_storage_full(each(false, true))
  office.click("Use the saved school")
  office.set_storage_full(false)
  expect not office.is_visible(css(".alert")) and not printed(office).contains("out of date")
  expect office.has_text(css("tbody tr", showing: "Arlo"), "32.0 kg")
  go_to(office, "Board")
  expect has_raven_lame(office) and mount_of(office, "Callum") == "Needs a horse"
  expect office.is_disabled("Undo") and office.is_disabled("Redo")

  give_horse(office, "Zara", "Domino")
  office.reload()
  for tab in [office, barn] {
    expect mount_of(tab, "Zara").starts_with("Domino") and has_raven_lame(tab)
  }
}

test "a tab that was overtaken in its sleep finds out as it wakes, prints or is used" {
  set_time_limit(120s)
  tab = open_tab("/")
  tab.set_storage_full(true)
  give_horse(tab, "Callum", "Fern")
  expect not says_it_is_overtaken(tab) and not printed(tab).contains("out of date")

  save_school(tab, School(), is_heard: false)
  match each("wakes", "prints", "is used") {
    "wakes" => {
      tab.hide()
      tab.show()
    }
    "prints" => expect printed(tab).contains("This list is out of date.")
    else => tab.click("Undo")
  }

  expect says_it_is_overtaken(tab)
}

test "using the saved school leaves it exactly as it is, even if it's damaged or gone" {
  set_time_limit(120s)
  empty = json.encode(School())
  texts: List<Text?> = [empty, empty.replace(`"plans"`, `"newer":1,"plans"`), "damaged", none]
  theirs = each(texts)
  (office, barn) = overtaken_tabs()
  barn.close()
  office.store(:local, "school", theirs, is_heard: false)
  office.click("Use the saved school")
  wait(1s)
  expect office.stored(:local, "school") == theirs and not says_it_is_overtaken(office)
  expect not office.screen().contains("couldn't save") and office.is_disabled("Undo")
  expect office.screen().contains("couldn't be read") == (theirs == "damaged")
}

// Each way to write the school out. The last of its `buttons` is the one that writes.
table Write | screen: Str | buttons: [Str] {
  undo      | "Board"     | ["Find horses", "Undo"]
  redo      | "Board"     | ["Find horses", "Undo", "Redo"]
  fill      | "Board"     | ["Find horses"]
  lame      | "Board"     | ["Mark Fern lame"]
  chain     | "Board"     | ["Mark Bramble lame", "Use Domino for Noor Aziz"]
  lesson    | "Board"     | ["Edit Lead rein", "Save"]
  horse     | "Horses"    | ["Edit Pip", "Save"]
  rider     | "Riders"    | ["Edit Mia Novak", "Save"]
  removal   | "Riders"    | ["Edit Mia Novak", "Remove"]
  saddle    | "Saddles"   | ["Edit Event", "Save"]
  fit       | "Saddles"   | ["Event fits Pip"]
  copy_day  | "Board"     | ["Next week", "Copy Monday, March 1, 2027"]
  empty     | "Board"     | ["Backups", "Empty the school", "Remove them all"]
  backup    | "Board"     | ["Backups", "Download"]
}

// Another tab corrects every record just before the write. Returns what's saved and downloaded.
fn Write.after_corrections(self, tab: BrowserTab, is_heard: Bool) -> (Text?, List<List<u8>>) {
  last = press_all_but_last(tab, @screen, @buttons)
  has_saved = tab.stored(:local, "school") is not none
  var corrected = if has_saved { saved_school(tab) } else { sample_school(march(1)) }
  for _, edit horse in corrected.yard.horses { horse.allowance += 1 }
  for _, edit rider in corrected.yard.riders { rider.weight -= 0.1 }
  for _, edit saddle in corrected.yard.saddles { saddle.weight -= 0.1 }
  for _, edit plan in corrected.plans {
    for _, edit lesson in plan.lessons { lesson.minutes -= 1 }
  }

  save_school(tab, corrected, is_heard: is_heard)
  if not tab.is_disabled(last) { tab.click(last) }
  (tab.stored(:local, "school"), tab.downloads().map(file => file.body))
}

test "a tab writes the same, whether or not it has heard of another's save" {
  set_time_limit(120s)
  write = each(Write.all)
  (awake, frozen) = (open_tab("/"), open_tab("/", browser: "frozen"))
  expect write.after_corrections(frozen, false) == write.after_corrections(awake, true)
}

test "a tab whose save failed writes nothing over another's, whatever it does, awake or asleep" {
  set_time_limit(120s)
  (write, is_heard) = (each(Write.all), each(true, false))
  tab = open_tab("/")
  tab.set_storage_full(true)
  give_horse(tab, "Callum", "Fern")
  last = press_all_but_last(tab, write.screen, write.buttons)

  tab.set_storage_full(false)
  theirs = json.encode(sample_school(march(2)))
  tab.store(:local, "school", theirs, is_heard: is_heard)
  tab.click(last)
  expect tab.stored(:local, "school") == theirs
}
