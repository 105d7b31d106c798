import test_tabs { css, open_tab, role }
import ../page_tests/steps { give_horse, mount_of, open_picker }

with test_tabs

test "every horse is either offered, with its figures, or ruled out, with its reason" {
  tab = open_tab("/")
  open_picker(tab, "Callum")
  expect tab.texts(css(".free .option")) == [
    "Maple Forward 69.5 of 75.0 kg with the Brown GP 375 of 420 pts with this lesson",
    "Fern Willing 69.5 of 70.0 kg with the Brown GP 360 of 400 pts with this lesson",
  ]
  expect tab.texts(css(".ruled-out li")) == [
    "Raven needs a rider who's at least advanced",
    "Otter has Elsie Tran at 14:30–15:30",
    "Juniper hasn't enough allowance left",
    "Clover has the day off",
    "Domino doesn't jump",
    "Pip would be over the carrying limit, with the saddle",
    "Toffee would be over the carrying limit, with the saddle",
    "Bramble doesn't jump",
  ]
}

test "a chosen horse is on the board and the timeline, and still there after a reload" {
  tab = open_tab("/")
  give_horse(tab, "Callum", "Fern")
  expect not tab.is_visible(role(:dialog))
  tab.reload()
  expect mount_of(tab, "Callum") == "Fern Brown GP"
  expect tab.is_visible("Callum Frost on Fern, 14:30–15:30") and tab.is_visible("360 of 400 pts")
}

test "a saddle can be changed for one that's free, and a rider taken off" {
  tab = open_tab("/")
  tab.click("Yusuf Kaya on Juniper, 12:30–13:15")
  expect tab.texts(css(".current button")) == ["Use the Light cob", "Take off Juniper"]
  tab.click("Use the Light cob")
  expect tab.texts(css(".current .option"))
    == ["Juniper Willing 71.0 of 80.0 kg with the Light cob 255 of 400 pts with this lesson"]
  tab.click("Take off Juniper")
  expect mount_of(tab, "Yusuf") == "Needs a horse"
}

test "an open picker stops offering a horse that another tab has taken" {
  (office, barn) = (open_tab("/"), open_tab("/"))
  open_picker(office, "Zara")
  expect office.texts(css(".free b")) == ["Domino", "Bramble"]
  give_horse(barn, "Ruby", "Domino")
  expect office.texts(css(".free b")) == ["Bramble"]
}

test "a tab that hasn't heard of the other's choice can't book the same horse" {
  (office, barn) = (open_tab("/"), open_tab("/", browser: "barn"))
  give_horse(barn, "Ruby", "Domino")
  office.store(:local, "school", barn.stored(:local, "school"), is_heard: false)
  give_horse(office, "Zara", "Domino")
  expect office.is_visible("The board has changed, and that's no longer possible.")
  expect mount_of(office, "Zara") == "Needs a horse"
    and mount_of(office, "Ruby") == "Domino Wide cob"
}

test "the picker closes for good if another tab removes its lesson" {
  (office, barn) = (open_tab("/"), open_tab("/"))
  open_picker(office, "Mia")
  barn.click("Edit Pony club")
  barn.click("Remove")
  expect not office.is_visible(role(:dialog))
  barn.click("Undo")
  expect not office.is_visible(role(:dialog))
}
