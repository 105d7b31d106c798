import test_tabs { css, open_tab, wait }
import ./steps { amend, go_to, mount_of }

with test_tabs

test "next week starts as a copy of this one, and is then planned separately" {
  tab = open_tab("/")
  tab.click("Next week")
  expect tab.texts(css("h1")) == ["Monday, March 8, 2027"]
  tab.click("Copy Monday, March 1, 2027")
  tab.click("Find horses")
  expect tab.is_visible("Monday 8, ready")
  tab.click("Back to today")
  expect tab.is_visible("Monday 1, riders need horses")
}

test "a lame horse loses its later days too, and the manager is told which" {
  tab = open_tab("/")
  tab.click("Find horses")
  tab.click("Wednesday 3, no lessons")
  tab.click("Copy Monday, March 1, 2027")
  tab.click("Back to today")
  tab.click("Mark Pip lame")
  expect tab.is_visible("Pip's riders on Mar 3 will need another horse too.")
  tab.click("Done")
  tab.click("Wednesday 3, riders need horses")
  expect mount_of(tab, "Poppy") == "Needs a horse Pip is lame"

  tab.click("Mark Pip sound")
  expect tab.is_visible("Wednesday 3, ready") and tab.is_visible("Monday 1, riders need horses")
}

test "a page that was left open overnight turns to the new day, which can start as a copy" {
  set_time_limit(120s)
  tab = open_tab("/")
  wait(22h)
  expect tab.texts(css("h1")) == ["Tuesday, March 2, 2027"]
  go_to(tab, "Yard list")
  expect tab.texts(css(".yard-sheet header p")) == ["Tuesday, March 2, 2027"]

  amend(tab, "Riders", "Yusuf Kaya", [("level", "beginner")])
  tab.click("Copy Monday, March 1, 2027")
  expect mount_of(tab, "Yusuf") == "Needs a horse Juniper needs a rider who's at least novice"
  expect mount_of(tab, "Priya") == "Juniper Black GP" and tab.count(css(".phase")) == 0
  tab.click("Monday 1, ready")
  expect mount_of(tab, "Yusuf") == "Juniper Black GP" and tab.count(css(".phase")) == 5
}
