// The board through the day. Each test opens the sample school at 09:00.
import test_tabs { css, open_tab, wait }
import ./steps { amend, free_horses, mount_of, points_of, remove }

with test_tabs

test "a ridden ride stays and counts, when its rider is moved down a level or removed" {
  tab = open_tab("/")
  wait(5h)
  if each(true, false) {
    amend(tab, "Riders", "Yusuf Kaya", [("level", "beginner")])
  } else {
    remove(tab, "Riders", "Yusuf Kaya")
  }

  if each(false, true) { tab.reload() }
  expect mount_of(tab, "Yusuf") == "Juniper Black GP"
  expect points_of(tab, "Juniper") == "255 of 400 pts"
  expect free_horses(tab, "Callum") == ["Maple", "Fern"]
}

test "a horse that goes lame at noon keeps its morning, and only its later rider needs another" {
  tab = open_tab("/")
  wait(3h)
  tab.click("Mark Pip lame")
  expect tab.texts(css(".replacement h3")) == ["Mia Novak Pony club, 16:00–16:45"]
  tab.click("Done")
  expect mount_of(tab, "Poppy") == "Pip Pony cub" and points_of(tab, "Pip") == "45 of 300 pts"
}

test "Find horses leaves a lesson that's over alone" {
  tab = open_tab("/")
  wait(6h + 30m)
  tab.click("Find horses")
  expect ["Callum", "Zara", "Ruby"].map(rider => mount_of(tab, rider))
    == ["No horse", "Domino Wide cob", "Fern Brown GP"]
  expect tab.count(css("button.waiting")) == 0 and tab.is_disabled("Find horses")
}
