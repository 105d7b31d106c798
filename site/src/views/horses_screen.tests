import test_tabs { css, open_tab, wait }
import ../page_tests/steps { amend, enter, give_horse, go_to, mount_of, pick_name }

with test_tabs

test "a new horse is listed with its limits, and can then be ridden" {
  tab = open_tab("/")
  go_to(tab, "Horses")
  tab.click("Add horse")
  enter(tab, [
    ("name", " Apollo "), ("temperament", "forward"), ("carrying_limit", "82.5"),
    ("day_off", "sunday"),
  ])
  tab.click("Can jump")
  pick_name(tab, "Saddles that fit", "Black GP")
  tab.click("Save")
  expect tab.texts(css("tbody tr", showing: "Apollo"))
    == ["Apollo Forward: intermediate and up 82.5 kg 360 pts None 30 min Yes Sunday Black GP"]

  go_to(tab, "Board")
  give_horse(tab, "Callum", "Apollo")
  expect mount_of(tab, "Callum") == "Apollo Black GP"
}

test "saving a horse as it is changes nothing" {
  tab = open_tab("/")
  go_to(tab, "Horses")
  tab.click(each("Edit Clover", "Edit Bramble"))
  tab.click("Save")
  expect not tab.is_visible("Save") and tab.is_disabled("Undo")
}

test "a horse needs a temperament, a real limit and a name of its own" {
  tab = open_tab("/")
  go_to(tab, "Horses")
  tab.click("Add horse")
  enter(tab, [("name", "pip"), ("carrying_limit", "0")])
  tab.click("Save")
  expect tab.count(css(".field-error")) == 2
    and tab.is_visible("Enter a weight from 0.1 to 300 kg.")
  enter(tab, [("temperament", "steady"), ("carrying_limit", "60")])
  tab.click("Save")
  expect tab.is_visible("That name is taken, and the yard couldn't tell the two apart.")
}

test "a lower limit takes off the rider who's now too heavy with the saddle, and says so" {
  tab = open_tab("/")
  go_to(tab, "Horses")
  tab.click("Edit Bramble")
  enter(tab, [("carrying_limit", "76.9")])
  tab.click("Save")
  expect tab.is_visible("Helen Marsh will need another horse on Monday Mar 1.")
  go_to(tab, "Board")
  expect mount_of(tab, "Helen")
    == "Needs a horse Bramble would be over the carrying limit, with the saddle"
}

test "a horse that's removed by mistake comes back with its riders" {
  tab = open_tab("/")
  go_to(tab, "Horses")
  tab.click("Edit Pip")
  tab.click("Remove")
  expect tab.is_visible(
    "Poppy Hale will need another horse on Monday Mar 1. Mia Novak will need another horse on Monday Mar 1."
  )
  tab.click("Undo")
  go_to(tab, "Board")
  expect mount_of(tab, "Mia") == "Pip Pony cub"
}

test "a tired horse whose allowance is cut loses its afternoon, and not the work that it has done" {
  tab = open_tab("/")
  tab.click("Edit Pole clinic")
  tab.click("Save")
  wait(5h)
  go_to(tab, "Horses")
  tab.click("Edit Raven")
  enter(tab, [each(("allowance", "300"), ("rest_minutes", "120"))])
  tab.click("Save")
  go_to(tab, "Board")
  expect tab.texts(css(".seat", showing: "Tomas")).map(text => text.contains("Needs a horse"))
    == [false, true]
}

test "a seven-day limit is listed, kept after a reload, and cleared by leaving it blank" {
  limit = each("1", "35000")
  tab = open_tab("/")
  amend(tab, "Horses", "Clover", [("seven_day_limit", limit)])
  tab.reload()
  go_to(tab, "Horses")
  expect tab.texts(css("tbody tr", showing: "Clover"))[0].contains("300 pts {limit} pts 20 min")

  amend(tab, "Horses", "Clover", [("seven_day_limit", "")])
  go_to(tab, "Horses")
  expect tab.texts(css("tbody tr", showing: "Clover"))[0].contains("300 pts None 20 min")
}

test "a seven-day limit has to be a whole number from 1 to 35,000" {
  tab = open_tab("/")
  go_to(tab, "Horses")
  tab.click("Edit Raven")
  for limit in ["0", "12.5", "35001", "-1", "many"] {
    enter(tab, [("seven_day_limit", limit)])
    tab.click("Save")
    expect tab.count(css(".field-error")) == 1 and tab.stored(:local, "school") is none
  }
}
