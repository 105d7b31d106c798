import test_tabs { css, open_tab }
import ./page_tests/steps { go_to }

with test_tabs

test "a first visit shows the sample's lessons in order, with their horses" {
  tab = open_tab("/")
  expect tab.texts(css(".lesson h3")) == [
    "09:00–09:45 Lead rein",
    "10:30–11:30 Adult improvers",
    "12:30–13:15 Pole clinic",
    "14:30–15:30 Show jumping",
    "16:00–16:45 Pony club",
  ]
  expect tab.texts(css(".lesson .effort")) == [
    "Walking · 45 pts", "Flatwork · 120 pts", "Poles · 135 pts", "Jumping · 240 pts",
    "Flatwork · 90 pts",
  ]
  expect tab.texts(css(".lesson:last-of-type .mount b"))
    == ["Pip", "Toffee", "Needs a horse", "Needs a horse"]
}

test "every screen fits a phone" {
  tab = open_tab("/")
  tab.resize(360, 740)
  for screen in ["Board", "Week", "Yard list", "Horses", "Riders", "Saddles"] {
    go_to(tab, screen)
    expect not tab.overflows_horizontally(css("html"))
  }
}

test "random clicking and typing never breaks the page" {
  set_time_limit(120s)
  open_tab("/").run_random_steps(300)
}
