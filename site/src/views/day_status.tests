import test_tabs { css, open_tab }
import ../page_tests/steps { give_horse, mark_lame, mount_of }

with test_tabs

test "Find horses mounts everyone who's waiting, with a favourite where there is one" {
  tab = open_tab("/")
  expect tab.is_visible("3 of 17 rides still without a horse")
  tab.click("Find horses")
  expect ["Callum", "Zara", "Ruby"].map(rider => mount_of(tab, rider))
    == ["Maple Brown GP", "Domino Wide cob", "Fern Brown GP"]
  expect tab.is_visible("Mounted 3 riders.") and tab.is_visible("Every rider has a horse")
  expect tab.is_disabled("Find horses")
}

test "Find horses leaves a rider waiting sooner than move someone who has a horse" {
  tab = open_tab("/")
  mark_lame(tab, "Bramble")
  tab.click("Find horses")
  expect tab.is_visible("1 of 17 rides still without a horse")
  expect mount_of(tab, "Helen") == "Needs a horse Bramble is lame"
}

test "the riders who are waiting are named at the top, and each opens their picker" {
  tab = open_tab("/")
  expect tab.texts(css("button.waiting"))
    == ["14:30 Callum Frost", "16:00 Zara Ellis", "16:00 Ruby Quinn"]
  tab.click("16:00 Zara Ellis")
  expect tab.texts(css("dialog h2")) == ["A horse for Zara Ellis"]
}

test "Find horses doesn't move a rider whom another tab has just mounted, even before hearing of it" {
  (office, barn) = (open_tab("/"), open_tab("/", browser: "barn"))
  give_horse(barn, "Zara", "Bramble")
  office.store(:local, "school", barn.stored(:local, "school"), is_heard: false)
  office.click("Find horses")
  expect mount_of(office, "Zara") == "Bramble Light cob"
  expect office.is_visible("Mounted 2 riders.") and office.is_visible("Every rider has a horse")
}
