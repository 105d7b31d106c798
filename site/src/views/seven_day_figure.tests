// The seven-day limit on the page. Each test opens the sample school at 09:00 on Monday, March 1.
import test_tabs { css, open_tab }
import ./steps { copy_day, free_horses, mount_of, open_picker, points_of, set_limit, show_day }

with test_tabs

test "a horse is offered only if the lesson fits its seven days, which it may fill exactly" {
  tab = open_tab("/")
  copy_day(tab, 1, 2)
  set_limit(tab, "Maple", "509")
  show_day(tab, 1)
  expect free_horses(tab, "Callum") == ["Fern"]
  open_picker(tab, "Callum")
  expect tab.texts(css(".ruled-out li", showing: "Maple"))
    == ["Maple would be over the seven-day limit"]
  tab.click("Close")

  set_limit(tab, "Maple", "510")
  expect points_of(tab, "Maple") == "135 of 420 pts 270 of 510 in 7 days"
  open_picker(tab, "Callum")
  expect tab.texts(css(".free .option")) == [
    "Maple Forward 69.5 of 75.0 kg with the Brown GP 375 of 420 pts 510 of 510 in 7 days with this lesson",
    "Fern Willing 69.5 of 70.0 kg with the Brown GP 360 of 400 pts with this lesson",
  ]
}

test "Find horses keeps the limit, and takes no horse off another day" {
  tab = open_tab("/")
  copy_day(tab, 1, 2)
  set_limit(tab, "Maple", "509")
  set_limit(tab, "Fern", "240")
  tab.click("Find horses")
  expect mount_of(tab, "Callum") == "Needs a horse"
  show_day(tab, 1)
  expect ["Freya", "Ines"].map(rider => mount_of(tab, rider)) == ["Maple Brown GP", "Fern Brown GP"]
}
