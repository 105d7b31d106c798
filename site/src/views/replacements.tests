import test_tabs { css, open_blank_tab, open_tab, wait }
import ../page_tests/steps {
  edit_lesson, give_horse, go_to, march, mark_lame, mount_of, open_picker, save_school,
}
import ../rules/plan { Plan }
import ../rules/school { School }
import ../rules/small_yard {
  ann, ben, blue, fern, friday, green, morning, moss, oak, pip, red, ride, tan,
}

with test_tabs

test "marking a horse lame offers each of its riders the shortest chains first" {
  tab = open_tab("/")
  tab.click("Mark Bramble lame")
  expect tab.texts(css(".replacement h3"))
    == ["Noor Aziz Lead rein, 09:00–09:45", "Helen Marsh Adult improvers, 10:30–11:30"]
  expect tab.texts(css(".chain li")) == [
    "Noor Aziz takes Domino, in the Wide cob",
    "Noor Aziz takes Pip, in the Pony cub",
    "Poppy Hale moves from Pip to Domino, in the Wide cob",
    "Noor Aziz takes Toffee, in the Pony GP",
    "Arlo Reid moves from Toffee to Domino, in the Wide cob",
    "Helen Marsh takes Domino, in the Wide cob",
    "Marcus Obi moves from Domino to Juniper, in the Black GP",
    "Priya Nair moves from Juniper to Maple, in the Tan jump",
  ]
}

test "one press makes every move of a chain, and a rider who's left says why" {
  tab = open_tab("/")
  tab.click("Mark Bramble lame")
  tab.click("Use Domino for Helen Marsh")
  expect tab.is_visible("Now on Domino, in the Wide cob.")
  tab.click("Done")
  expect ["Helen", "Marcus", "Priya", "Ines", "Noor"].map(rider => mount_of(tab, rider)) == [
    "Domino Wide cob",
    "Juniper Black GP",
    "Maple Tan jump",
    "Fern Brown GP",
    "Needs a horse Bramble is lame",
  ]

  tab.click("Mark Bramble sound")
  expect mount_of(tab, "Noor") == "Bramble Light cob"
    and mount_of(tab, "Helen") == "Domino Wide cob"
}

test "a beginner is left waiting sooner than be offered a livelier horse" {
  tab = open_tab("/")
  tab.click("Mark Domino lame")
  tab.press("escape")
  tab.click("Mark Bramble lame")
  expect tab.has_text(css(".replacement", showing: "Helen"), "No safe replacement was found")
  expect tab.count(css(".chain")) == 0
}

test "a horse with no lessons can be marked lame too" {
  tab = open_tab("/")
  tab.click("Mark Clover lame")
  expect tab.is_visible("Clover had no lessons on this day.")
}

test "the picker offers a swap between two riders" {
  tab = open_tab("/")
  open_picker(tab, "Poppy")
  tab.click("Use Toffee for Poppy Hale")
  expect mount_of(tab, "Poppy") == "Toffee Pony GP" and mount_of(tab, "Arlo") == "Domino Wide cob"
}

test "a chain can't free a horse's allowance by moving a lesson that has already begun" {
  tab = open_tab("/")
  open_picker(tab, "Callum")
  expect tab.has_text(css(".chain", showing: "takes Juniper"), "Priya Nair, at 10:30, moves")
  wait(2h)
  expect tab.has_text(css(".chain", showing: "takes Juniper"), "Yusuf Kaya, at 12:30, moves")
  wait(2h)
  expect not tab.is_visible(css(".chain", showing: "takes Juniper"))
}

test "a double click marks a horse sound just once" {
  tab = open_tab("/")
  mark_lame(tab, "Bramble")
  tab.double_click("Mark Bramble sound")
  expect mount_of(tab, "Helen") == "Bramble Light cob"
}

test "lessons have begun by the device's own clock, and only on today's board" {
  tab = open_blank_tab()
  tab.set_time_zone("Asia/Dubai")  // It's 13:00 there.
  tab.visit("/")
  open_picker(tab, "Callum")
  expect not tab.is_visible("Use Juniper for Callum Frost")
  tab.click("Close")
  tab.click("Next week")
  tab.click("Copy Monday, March 1, 2027")
  open_picker(tab, "Callum")
  expect tab.is_visible("Use Juniper for Callum Frost")
}

test "a rider who only gives up a saddle is said to stay on their horse" {
  tab = open_tab("/")
  go_to(tab, "Saddles")
  tab.click("Brown GP fits Maple")
  go_to(tab, "Board")
  open_picker(tab, "Callum")
  expect tab.texts(css(".chain li"))[..2]
    == ["Callum Frost takes Maple, in the Tan jump", "Elsie Tran stays on Otter, in the Black GP"]
}

test "a horse that's sound again can't take a saddle from a ride that came back before it" {
  set_time_limit(120s)
  tab = open_tab("/")
  tab.click("Tuesday 2, no lessons")
  tab.click("Copy Monday, March 1, 2027")
  give_horse(tab, "Zara", "Domino")
  mark_lame(tab, "Domino")
  give_horse(tab, "Ruby", "Bramble")
  open_picker(tab, "Ruby")
  tab.click("Use the Wide cob")
  tab.click("Close")
  tab.click("Back to today")
  mark_lame(tab, "Bramble")
  tab.click("Tuesday 2, riders need horses")
  tab.click("Mark Domino sound")
  expect mount_of(tab, "Zara") == "Domino Wide cob"

  (is_past, is_on_show) = each((false, false), (true, true), (true, false))
  if is_past { wait(48h) }
  tab.click(css("nav .day", showing: if is_on_show { "Tue" } else { "Mon" }))
  tab.click("Mark Bramble sound")
  tab.click(if is_past { "Tuesday 2, ready" } else { "Tuesday 2, riders need horses" })
  expect mount_of(tab, "Zara") == "Domino Wide cob"
  expect mount_of(tab, "Ruby")
    == if is_past {
      "No horse"
    } else {
      "Needs a horse Bramble needs the Wide cob, which is on Domino at 16:00–16:45"
    }
}

test "a chain can't move a lesson that has begun, though it began no earlier than this one" {
  tab = open_tab("/")
  edit_lesson(tab, "Pony club", [("starts", "10:00")])
  open_picker(tab, "Zara")
  expect tab.has_text(css(".chain", showing: "takes Domino"), "Marcus Obi, at 10:30, moves")
  wait(each(90m, 4h))
  expect not tab.is_visible(css(".chain", showing: "takes Domino"))
}

test "a chain for a lesson that has been ridden can't wipe out another horse's work in it" {
  var day = friday()
  day.yard.riders[ann].level = :beginner
  for horse in [fern, moss] { day.yard.horses[horse].temperament = :willing }
  day.yard.saddles[red].fits = [pip, fern]
  day.yard.saddles[green].fits = [moss]
  for saddle in [blue, tan] { day.yard.saddles[saddle].fits = [oak] }
  plan = Plan {
    lessons: day.lessons,
    chosen: [ride(morning, ann, oak, tan), ride(morning, ben, fern, red)],
  }

  plans = Map.of_pairs([(march(1), plan)])

  tab = open_blank_tab()
  tab.set_time_zone("Atlantic/Azores")  // It's 08:00 there, an hour before the lesson.
  save_school(tab, School { yard: day.yard, plans })
  tab.visit("/")
  tab.click("Mark Oak lame")
  expect tab.texts(css(".chain li"))
    == ["Ann takes Pip, in the Red", "Ben moves from Fern to Moss, in the Green"]
  wait(2h)
  expect tab.texts(css(".chain li")).is_empty()
}
