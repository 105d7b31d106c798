import test_tabs { BrowserTab, css, open_tab, wait }
import ./steps { give_horse, mount_of }

with test_tabs

fn choose_backup(tab: BrowserTab, contents: [u8]) {
  tab.click("Backups")
  tab.add_file("backup.json", "application/json", contents)
  tab.type(css("input[type=file]"), "backup.json")
}

test "a backup moves the school to another device" {
  office = open_tab("/")
  give_horse(office, "Callum", "Fern")
  office.click("Backups")
  office.click("Download")
  backup = office.downloads()[0]
  expect backup.name == "horse-board-2027-03-01.json"

  phone = open_tab("/", browser: "phone")
  choose_backup(phone, backup.body)
  expect phone.is_visible("The backup has 10 horses and 16 riders.")
  phone.click("Replace it")
  expect mount_of(phone, "Callum") == "Fern Brown GP"
}

test "a file that isn't a backup changes nothing" {
  tab = open_tab("/")
  choose_backup(tab, each("", `{}`, `{"yard": 1}`))
  expect tab.is_visible("That file isn't a Horse Board backup.")
  expect tab.stored(:local, "school") is none
}

test "a backup that has been edited past a limit is refused" {
  set_time_limit(120s)
  (saved, edited) = each(
    (`"rest_minutes":45`, `"rest_minutes":241`),
    (`"start":540`, `"start":299`),
    (`"start":540`, `"start":1261`),
    (`"minutes":60`, `"minutes":181`),
  )

  office = open_tab("/")
  office.click("Backups")
  office.click("Download")

  phone = open_tab("/", browser: "phone")
  choose_backup(phone, office.downloads()[0].body.replace(saved, edited))
  expect phone.is_visible("That file isn't a Horse Board backup.")
}

test "only days from more than four weeks ago are forgotten" {
  first = open_tab("/")
  first.click("Tuesday 2, no lessons")
  first.click("Copy Monday, March 1, 2027")
  first.close()
  wait(24h * 29)

  tab = open_tab("/")
  tab.click("Backups")
  tab.click("Forget 1 day")
  expect tab.is_disabled("Forget 0 days") and tab.is_visible("Copy Tuesday, March 2, 2027")
}
