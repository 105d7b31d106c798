import test_tabs { css, open_tab }

with test_tabs

test "a first visit shows the sample's lessons in order, with their horses" {
  tab = open_tab("/")
  expect tab.texts(css(".lesson h3")) == [
    "09:00–09:45 Lead rein",
    "10:30–11:30 Adult improvers",
    "12:30–13:15 Pole clinic",
    "14:30–15:30 Show jumping",
    "16:00–16:45 Pony club",
  ]
  expect tab.texts(css(".lesson .effort")) == [
    "Walking · 45 pts", "Flatwork · 120 pts", "Poles · 135 pts", "Jumping · 240 pts",
    "Flatwork · 90 pts",
  ]
  expect tab.texts(css(".lesson:last-of-type .mount b"))
    == ["Pip", "Toffee", "Needs a horse", "Needs a horse"]
}
