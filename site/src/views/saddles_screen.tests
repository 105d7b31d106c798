import test_tabs { css, open_tab }
import ../page_tests/steps { enter, go_to, mount_of, pick_name }

with test_tabs

test "a new saddle is ticked for just the horses that it fits" {
  tab = open_tab("/")
  go_to(tab, "Saddles")
  tab.click("Add saddle")
  enter(tab, [("name", "Dressage"), ("weight", "8")])
  pick_name(tab, "Horses that it fits", "Raven")
  tab.click("Save")
  expect tab.texts(css("tbody tr", showing: "Dressage")) == ["Dressage 8.0 kg"]
  expect tab.is_checked("Dressage fits Raven") and not tab.is_checked("Dressage fits Otter")
}

test "a saddle that no longer fits comes off the horse, until it's ticked again" {
  tab = open_tab("/")
  go_to(tab, "Saddles")
  tab.click("Wide cob fits Domino")
  expect tab.is_visible("Marcus Obi will need another horse on Monday Mar 1.")
  tab.click("Wide cob fits Domino")
  go_to(tab, "Board")
  expect mount_of(tab, "Marcus") == "Domino Wide cob"
}

test "a heavier saddle can put a rider over the horse's limit" {
  tab = open_tab("/")
  go_to(tab, "Saddles")
  tab.click("Edit Pony cub")
  enter(tab, [("weight", "11.1")])
  tab.click("Save")
  expect tab.is_visible("Mia Novak will need another horse on Monday Mar 1.")
}

test "a rider whose saddle is removed is named once, though they have two lessons" {
  tab = open_tab("/")
  go_to(tab, "Saddles")
  tab.click("Edit Event")
  tab.click("Remove")
  expect tab.is_visible("Tomas Berg will need another horse on Monday Mar 1.")
}
