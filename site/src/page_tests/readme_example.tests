import test_tabs { css, open_tab, wait }
import ./steps { free_horses, give_horse, go_to, mount_of, printed }

with test_tabs

test "README.md's example runs as shown, on any day of the week and at any hour" {
  set_time_limit(120s)

  // These start at midnight on a Tuesday, and end in the last minute of the next Monday.
  (days, hour) = each((0, 0h), (1, 8h), (2, 9h + 20m), (3, 11h), (4, 15h), (5, 17h), (6, 1439m))
  wait(15h + 24h * days + hour)
  tab = open_tab("/")
  today = tab.texts(css("h1"))[0]
  tab.click("Next week")
  tab.click("Copy {today}")
  expect tab.is_visible("3 of 17 rides still without a horse")

  expect free_horses(tab, "Callum Frost") == ["Maple", "Fern"]
  give_horse(tab, "Callum Frost", "Fern")
  tab.click("Find horses")
  expect tab.is_visible("Mounted 2 riders.") and tab.is_visible("Every rider has a horse")

  tab.click("Mark Bramble lame")
  for button in ["Use Domino for Noor Aziz", "Use Domino for Helen Marsh", "Done"] {
    tab.click(button)
  }

  expect ["Helen", "Marcus", "Priya"].map(rider => mount_of(tab, rider))
    == ["Domino Wide cob", "Juniper Black GP", "Maple Tan jump"]

  go_to(tab, "Yard list")
  expect tab.is_enabled("Print") and printed(tab).contains("Lame, and not to be ridden: Bramble.")
  expect tab.texts(css(".round:first-of-type h2, .round:first-of-type tr")) == [
    "Saddle at 08:50 Lead rein, 09:00–09:45 · Walking",
    "Horse Saddle Where it is Rider Afterwards",
    "Pip Pony cub Tack room Poppy Hale Put it away",
    "Toffee Pony GP Tack room Arlo Reid Put it away",
    "Domino Wide cob Tack room Noor Aziz Put it away",
  ]
}
