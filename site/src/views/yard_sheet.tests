import test_tabs { css, open_tab }
import ../page_tests/steps { go_to, march, mark_lame, open_picker, printed, save_school }
import ../rules/day { Ride, Seat }
import ../rules/lesson { LessonId }
import ../rules/sample { sample_school }
import ../rules/yard { Horse, HorseId, Kilos, Rider, RiderId, Saddle, SaddleId }

with test_tabs

test "the yard list says what to saddle and when, and who is still waiting" {
  tab = open_tab("/")
  go_to(tab, "Yard list")
  expect tab.texts(css(".round h2"))[..2] == [
    "Saddle at 08:50 Lead rein, 09:00–09:45 · Walking",
    "Saddle at 10:20 Adult improvers, 10:30–11:30 · Flatwork",
  ]
  expect tab.texts(css(".round tbody tr")).size == 14
  expect tab.texts(css(".round p"))
    == ["No horse yet for Callum Frost.", "No horse yet for Zara Ellis and Ruby Quinn."]
}

test "the yard list has each ride under its own time" {
  tab = open_tab("/")
  go_to(tab, "Yard list")
  expect tab.texts(css(".yard-sheet header p, .round h2, .round tbody tr")) == [
    "Monday, March 1, 2027",
    "Saddle at 08:50 Lead rein, 09:00–09:45 · Walking",
    "Pip Pony cub Tack room Poppy Hale Put it away",
    "Toffee Pony GP Tack room Arlo Reid Put it away",
    "Bramble Light cob Tack room Noor Aziz Put it away",
    "Saddle at 10:20 Adult improvers, 10:30–11:30 · Flatwork",
    "Bramble Light cob Tack room Helen Marsh Put it away",
    "Domino Wide cob Tack room Marcus Obi Put it away",
    "Juniper Black GP Tack room Priya Nair Put it away",
    "Fern Brown GP Tack room Ines Costa Put it away",
    "Saddle at 12:20 Pole clinic, 12:30–13:15 · Poles",
    "Maple Brown GP Tack room Freya Lund Put it away",
    "Raven Event Tack room Tomas Berg Put it away",
    "Juniper Black GP Tack room Yusuf Kaya Put it away",
    "Saddle at 14:20 Show jumping, 14:30–15:30 · Jumping",
    "Raven Event Tack room Tomas Berg Put it away",
    "Otter Tan jump Tack room Elsie Tran Put it away",
    "Saddle at 15:50 Pony club, 16:00–16:45 · Flatwork",
    "Pip Pony cub Tack room Mia Novak Put it away",
    "Toffee Pony GP Tack room Theo Baker Put it away",
  ]
}

test "a lesson of sixty has every line, even if a backup gave its horses one name" {
  var school = sample_school(march(1))
  edit plan = school.plans[march(1)]
  for n in 100..160 {
    ride = Ride {
      seat: Seat { lesson: LessonId(0), rider: RiderId(n) },
      horse: HorseId(n),
      saddle: SaddleId(n),
    }

    school.yard.horses[ride.horse] = Horse { ..school.yard.horses[HorseId(0)], name: "Twin" }
    school.yard.riders[ride.seat.rider] = Rider { name: "Rider {n}", weight: 50.0, level: :novice }
    school.yard.saddles[ride.saddle] = Saddle { name: "No. {n}", weight: 5.0, fits: [ride.horse] }
    plan.lessons[ride.seat.lesson].riders.push(ride.seat.rider)
    plan.chosen.push(ride)
  }

  tab = open_tab("/")
  save_school(tab, school)
  go_to(tab, "Yard list")
  expect tab.texts(css(".round tr", showing: "Twin"))
    == List.filled_by(60, at => "Twin No. {100 + at} Tack room Rider {100 + at} Put it away")
}

test "a saddle that goes straight to another horse is on both of their lines" {
  tab = open_tab("/")
  tab.click("Find horses")
  go_to(tab, "Yard list")
  expect tab.texts(css(".round tr", showing: "Brown GP")) == [
    "Fern Brown GP Tack room Ines Costa Put it away",
    "Maple Brown GP Tack room Freya Lund Put it away",
    "Maple Brown GP Tack room Callum Frost Take it to Fern",
    "Fern Brown GP Off Maple at 15:30 Ruby Quinn Put it away",
  ]
}

test "a lame horse is named at the top of the yard list, and isn't saddled" {
  tab = open_tab("/")
  mark_lame(tab, "Pip")
  go_to(tab, "Yard list")
  expect tab.texts(css(".round:first-of-type b")) == ["Toffee", "Bramble"]
  expect tab.is_visible("Lame, and not to be ridden: Pip.")
}

test "the yard list is all that prints, even while weights are on the screen" {
  tab = open_tab("/")
  match each("picker", "table", "form") {
    "picker" => open_picker(tab, "Helen")
    "table" => go_to(tab, "Riders")
    else => {
      go_to(tab, "Riders")
      tab.click("Edit Helen Marsh")
    }
  }

  expect tab.screen().contains("kg")
  tab.set_printing(true)
  expect not tab.screen().contains("kg") and not tab.is_visible(css("input"))
  expect tab.texts(css(".round tbody tr")).size == 14
}

// This would see a weight in any form, such as a bare number, a total or the order of the rows.
test "every screen prints the same words, whatever the riders weigh" {
  set_time_limit(120s)
  var school = sample_school(march(1))
  school.yard.mark_lame(HorseId(0), march(1))
  tab = open_tab("/")
  save_school(tab, school)
  paper = printed(tab)
  expect paper.contains("Marcus Obi") and paper.contains("not to be ridden: Bramble")

  // Everyone gets lighter, so that the rides stay the same, and the heaviest becomes the lightest.
  for _, edit rider in school.yard.riders {
    rider.weight = Kilos.units(240 - rider.weight.units / 5)
  }

  save_school(tab, school)
  for screen in ["Yard list", "Horses", "Saddles", "Riders"] {
    go_to(tab, screen)
    expect printed(tab) == paper
  }

  expect tab.has_text(css("tbody tr", showing: "Helen Marsh"), "9.6 kg")
  tab.click("Edit Helen Marsh")
  expect printed(tab) == paper
  tab.click("Cancel")
  go_to(tab, "Board")
  open_picker(tab, "Marcus")
  expect printed(tab) == paper
}
