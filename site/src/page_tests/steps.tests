// Steps and questions that several page tests share. A test's first day is Monday, March 1, 2027.
import json
import test_tabs { BrowserTab, css, role }
import time { Date }
import ../rules/school { School }

pub fn march(day: Int) -> Date { Date.of(2027, 3, day) else panic("March has no such day") }

pub fn saved_school(tab: BrowserTab) -> School {
  json.decode<School>(tab.stored(:local, "school") else panic("nothing has been saved"))
}

// Saves a school as another tab would. One that's asleep doesn't hear of that.
pub fn save_school(tab: BrowserTab, school: School, is_heard: Bool = true) {
  tab.store(:local, "school", json.encode(school), is_heard: is_heard)
}

fn seat_of(rider: Str) -> Text { css(".seat", showing: rider) }

// Returns what the board says beside a rider, such as "Pip Pony cub".
pub fn mount_of(tab: BrowserTab, rider: Str) -> Text {
  at = tab.texts(css(".seat .rider")).find_where(text => text.starts_with(rider))
    else return "not booked"
  tab.texts(css(".seat .mount"))[at]
}

pub fn open_picker(tab: BrowserTab, rider: Str) { tab.click(seat_of(rider)) }

pub fn give_horse(tab: BrowserTab, rider: Str, horse: Str) {
  open_picker(tab, rider)
  tab.click(css(".free .option", showing: horse))
}

pub fn pick_name(tab: BrowserTab, field: Str, name: Str) {
  tab.type(field, name)
  tab.click(role(:option, name))
}

pub fn go_to(tab: BrowserTab, screen: Str) { tab.click(role(:tab, screen)) }

// Enters each text in the open form's field of that name.
pub fn enter(tab: BrowserTab, entries: [(Str, Str)]) {
  for (name, text) in entries { tab.type(css("dialog [name={name}]"), text) }
}

// Goes to a screen and presses its buttons, as far as the last press, whose button it returns. If
// there are entries for a form, it types them, and the last press is Save.
pub fn press_all_but_last(
  tab: BrowserTab,
  screen: Str,
  buttons: [Str],
  entries: [(Str, Str)] = [],
) -> Text {
  presses = buttons.map(button => "{button}") + if entries.is_empty() { [] } else { ["Save"] }
  last = presses.size - 1
  go_to(tab, screen)
  for button in presses[..last] { tab.click(button) }
  enter(tab, entries)
  presses[last]
}

pub fn press_all(tab: BrowserTab, screen: Str, buttons: [Str], entries: [(Str, Str)] = []) {
  tab.click(press_all_but_last(tab, screen, buttons, entries: entries))
}

// Opens the form of a horse, a rider or a saddle on its screen, saves the entries, and comes back.
pub fn amend(tab: BrowserTab, screen: Str, name: Str, entries: [(Str, Str)]) {
  press_all(tab, screen, ["Edit {name}"], entries: entries)
  go_to(tab, "Board")
}

pub fn remove(tab: BrowserTab, screen: Str, name: Str) {
  press_all(tab, screen, ["Edit {name}", "Remove"])
  go_to(tab, "Board")
}

pub fn edit_lesson(tab: BrowserTab, title: Str, entries: [(Str, Str)]) {
  tab.click("Edit {title}")
  enter(tab, entries)
  tab.click("Save")
}

// Marks a horse lame, and takes none of the replacements that are offered.
pub fn mark_lame(tab: BrowserTab, horse: Str) {
  tab.click("Mark {horse} lame")
  tab.click("Done")
}

// Returns what the timeline says beside a horse, such as "45 of 300 pts".
pub fn points_of(tab: BrowserTab, horse: Str) -> Text {
  at = tab.texts(css(".timeline .horse b")).find(horse) else return "not in the yard"
  tab.texts(css("li .used"))[at]
}

pub fn free_horses(tab: BrowserTab, rider: Str) -> List<Text> {
  open_picker(tab, rider)
  names = tab.texts(css(".free b"))
  tab.click("Close")
  names
}

pub fn did_not_ride(tab: BrowserTab, rider: Str) {
  open_picker(tab, rider)
  tab.click(css("dialog button", text: "Didn't ride"))
}

// Shows a day of March 2027, from any other.
pub fn show_day(tab: BrowserTab, day: Int) {
  button = css("nav .day b", text: "{day}")
  monday = tab.texts(css("nav .day b"))[0].to_int() else panic("the week's days are numbered")
  weeks = (day - monday).floor_div(7)
  for _ in 0..weeks.abs() {
    tab.click(if weeks > 0 { "Next week" } else { "Previous week" })
  }

  tab.click(button)
}

// Copies one of those days to another, which it leaves on show.
pub fn copy_day(tab: BrowserTab, from: Int, to: Int) {
  show_day(tab, to)
  tab.click(css(".empty button", showing: "March {from},"))
}

pub fn set_limit(tab: BrowserTab, horse: Str, limit: Str) {
  amend(tab, "Horses", horse, [("seven_day_limit", limit)])
}

// Returns the messages that the page is showing.
pub fn messages(tab: BrowserTab) -> List<Text> {
  tab.texts(css(".toast")).map(it => it.replace(" ×", ""))
}

// Tomas is in Pole clinic, for 135 points, and then in Show jumping, for 240.
pub fn tomas_on(tab: BrowserTab, day: Int) -> List<Text> {
  show_day(tab, day)
  tab.texts(css(".seat", showing: "Tomas")).map(text => text.replace("Tomas Berg Advanced ", ""))
}

pub fn printed(tab: BrowserTab) -> Text {
  tab.set_printing(true)
  paper = tab.screen()
  tab.set_printing(false)
  paper
}
