import test_tabs { css, open_tab }
import ../page_tests/steps { mount_of }

with test_tabs

test "next week starts as a copy of this one, and is then planned separately" {
  tab = open_tab("/")
  tab.click("Next week")
  expect tab.texts(css("h1")) == ["Monday, March 8, 2027"]
  tab.click("Copy Monday, March 1, 2027")
  tab.click("Find horses")
  expect tab.is_visible("Monday 8, ready")
  tab.click("Back to today")
  expect tab.is_visible("Monday 1, riders need horses")
}

test "a lame horse loses its later days too, and the manager is told which" {
  tab = open_tab("/")
  tab.click("Find horses")
  tab.click("Wednesday 3, no lessons")
  tab.click("Copy Monday, March 1, 2027")
  tab.click("Back to today")
  tab.click("Mark Pip lame")
  expect tab.is_visible("Pip's riders on Mar 3 will need another horse too.")
  tab.click("Done")
  tab.click("Wednesday 3, riders need horses")
  expect mount_of(tab, "Poppy") == "Needs a horse Pip is lame"

  tab.click("Mark Pip sound")
  expect tab.is_visible("Wednesday 3, ready") and tab.is_visible("Monday 1, riders need horses")
}
