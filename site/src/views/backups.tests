import test_tabs { BrowserTab, css, open_blank_tab, open_tab, wait }
import ../page_tests/steps { amend, give_horse, march, mount_of, points_of }
import ../rules/sample { sample_school }

with test_tabs

pub fn choose_backup(tab: BrowserTab, contents: [u8]) {
  tab.click("Backups")
  tab.add_file("backup.json", "application/json", contents)
  tab.type(css("input[type=file]"), "backup.json")
}

test "a backup moves the school to another device" {
  office = open_tab("/")
  give_horse(office, "Callum", "Fern")
  office.click("Backups")
  office.click("Download")
  backup = office.downloads()[0]
  expect backup.name == "horse-board-2027-03-01.json"

  phone = open_tab("/", browser: "phone")
  choose_backup(phone, backup.body)
  expect phone.is_visible("The backup has 10 horses and 16 riders.")
  phone.click("Replace it")
  expect mount_of(phone, "Callum") == "Fern Brown GP"
}

test "a file that isn't a backup changes nothing" {
  tab = open_tab("/")
  choose_backup(tab, each("", `{}`, `{"yard": 1}`))
  expect tab.is_visible("That file isn't a Horse Board backup.")
  expect tab.stored(:local, "school") is none
}

test "a backup that has been edited past a limit is refused" {
  set_time_limit(120s)
  (saved, edited) = each(
    (`"rest_minutes":45`, `"rest_minutes":241`),
    (`"rest_minutes":45`, `"rest_minutes":45,"seven_day_limit":35001`),
    (`"start":540`, `"start":299`),
    (`"start":540`, `"start":1261`),
    (`"minutes":60`, `"minutes":181`),
  )

  office = open_tab("/")
  office.click("Backups")
  office.click("Download")

  phone = open_tab("/", browser: "phone")
  choose_backup(phone, office.downloads()[0].body.replace(saved, edited))
  expect phone.is_visible("That file isn't a Horse Board backup.")
}

// The first release wrote this. Bo is too heavy for Star, so that ride was only remembered.
pub const old_save = """
  \{"yard":\{"horses":[[1,\{"name":"Star","coat":"bay","temperament":"steady","carrying_limit":60.0,
  "allowance":360,"rest_minutes":30,"jumps":false}]],"riders":[[1,\{"name":"Jo","weight":50.0,
  "level":"beginner"}],[2,\{"name":"Bo","weight":70.0,"level":"beginner"}]],"saddles":[[1,
  \{"name":"Brown","weight":6.0,"fits":[1]}]],"lame_spells":[]},"plans":\{"2027-03-01":\{"lessons":
  [[1,\{"title":"Dawn","start":360,"minutes":30,"activity":"walking","riders":[1]}],
  [2,\{"title":"Early","start":480,"minutes":45,"activity":"walking","riders":[2]}]],"chosen":
  [\{"seat":\{"lesson":1,"rider":1},"horse":1,"saddle":1},
  \{"seat":\{"lesson":2,"rider":2},"horse":1,"saddle":1}]}},"is_sample":false}
  """

test "in an older save or backup, just the rides that a finished lesson shows are ridden" {
  tab = open_tab("/")
  if each(true, false) {
    tab.store(:local, "school", old_save)
  } else {
    choose_backup(tab, old_save)
    tab.click("Replace it")
  }

  tab.reload()
  amend(tab, "Riders", "Jo", [("weight", "70")])
  amend(tab, "Riders", "Bo", [("weight", "50")])
  expect tab.texts(css(".seat .mount")) == ["Star Brown", "No horse"]
  expect points_of(tab, "Star") == "30 of 360 pts"
}

test "Download gives the damaged text of a school that can't be read" {
  tab = open_blank_tab()
  tab.store(:local, "school", "damaged")
  tab.visit("/")
  tab.click("Backups")
  tab.click("Download")
  expect tab.downloads()[0].text() == "damaged"
  expect tab.downloads()[0].name == "horse-board-2027-03-01-unreadable.json"
}

test "Download gives exactly what's saved, and calls it unreadable just when the page does" {
  set_time_limit(120s)
  good = json.encode(sample_school(march(2)))
  texts: List<Text> = [
    good,
    good.first_bytes(good.size / 2),
    good.replace(`"rest_minutes":45`, `"rest_minutes":241`),
    "",
    "null",
    " Zoë's \"pony\" 🐴\r\n",
  ]

  // The text may have been saved at any time, and the page may not have heard of it.
  text = each(texts)
  tab = open_tab("/")
  tab.store(:local, "school", text, is_heard: each(true, false))
  if each(false, true) { tab.reload() }
  wait(2m)
  tab.click("Backups")
  tab.click("Download")
  expect tab.downloads()[0].text() == text
  expect tab.downloads()[0].name.contains("unreadable") == (text != good)
  expect tab.texts(css(".alert")).any(it => it.contains("couldn't be read")) == (text != good)
}

test "no line of Backups is cut short on a phone" {
  tab = open_tab("/")
  tab.resize(each(390, 320), 800)
  tab.click("Backups")
  expect tab.texts(css("dialog small")).has("This also moves a school to another device.")
  expect tab.texts(css("dialog small")).has("Remove every horse, rider, saddle and lesson.")
  expect not tab.overflows_horizontally(css("dialog, dialog li, dialog li > div, dialog small"))
}
