import test_tabs { css, open_tab }
import ../page_tests/steps { enter, go_to, mount_of }

with test_tabs

test "a new rider is listed once, even if Save is pressed twice" {
  tab = open_tab("/")
  go_to(tab, "Riders")
  tab.click("Add rider")
  enter(tab, [
    ("name", "Bea Stone"), ("weight", "47.5"), ("level", "novice"), ("favourite", "Toffee"),
  ])
  tab.double_click("Save")
  expect tab.texts(css("tbody tr", showing: "Bea")) == ["BS Bea Stone Novice 47.5 kg Toffee"]
}

test "saving a rider as they are changes nothing" {
  tab = open_tab("/")
  go_to(tab, "Riders")
  tab.click("Edit Ruby Quinn")
  tab.click("Save")
  expect not tab.is_visible("Save") and tab.is_disabled("Undo")
}

test "a rider who's moved down a level comes off a horse that's now above it" {
  tab = open_tab("/")
  go_to(tab, "Riders")
  tab.click("Edit Freya Lund")
  enter(tab, [("level", "novice")])
  tab.click("Save")
  go_to(tab, "Board")
  expect mount_of(tab, "Freya") == "Needs a horse Maple needs a rider who's at least intermediate"
}

test "a rider who's removed leaves all of their lessons" {
  tab = open_tab("/")
  go_to(tab, "Riders")
  tab.click("Edit Tomas Berg")
  tab.click("Remove")
  go_to(tab, "Board")
  expect mount_of(tab, "Tomas") == "not booked"
  expect tab.is_visible("3 of 15 rides still without a horse")
}

test "a form that was left open can't put back a weight that another tab has corrected" {
  (office, barn) = (open_tab("/"), open_tab("/"))
  for tab in [office, barn] {
    go_to(tab, "Riders")
    tab.click("Edit Mia Novak")
  }

  enter(barn, [("weight", "43")])
  barn.click("Save")
  office.click("Save")
  expect office.is_visible("Another tab has changed this. Cancel, and open it again.")
  expect barn.texts(css("tbody tr", showing: "Mia")) == ["MN Mia Novak Novice 43.0 kg"]
}

test "an open form can't put back an old weight, even before it hears of another tab's correction" {
  (office, barn) = (open_tab("/"), open_tab("/", browser: "barn"))
  for tab in [office, barn] {
    go_to(tab, "Riders")
    tab.click("Edit Mia Novak")
  }

  enter(barn, [("weight", "43")])
  barn.click("Save")
  office.store(:local, "school", barn.stored(:local, "school"), is_heard: false)
  office.click("Save")
  expect office.texts(css("tbody tr", showing: "Mia")) == ["MN Mia Novak Novice 43.0 kg"]
  expect office.is_visible("Another tab has changed this. Cancel, and open it again.")
}
