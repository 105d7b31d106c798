import test_tabs { BrowserTab, css, open_tab }
import ../page_tests/steps { enter, go_to, march, press_all, save_school }
import ../rules/sample { sample_school }
import ../rules/yard { RiderId }

const taken = "That name is taken, and the yard couldn't tell the two apart."

fn add(tab: BrowserTab, screen: Str, button: Str, name: Str) {
  press_all(tab, screen, [button], entries: [("name", name), ("weight", "6")])
}

test "a doubled space doesn't make a new name" with test_tabs {
  tab = open_tab("/")
  (screen, button, name) =
    each(("Saddles", "Add saddle", "Brown  GP"), ("Riders", "Add rider", "Arlo  Reid"))
  add(tab, screen, button, name)
  expect tab.is_visible(taken) and tab.stored(:local, "school") is none
}

test "leaving a space out makes a new name" with test_tabs {
  tab = open_tab("/")
  add(tab, "Saddles", "Add saddle", "BrownGP")
  expect tab.is_visible("Edit BrownGP") and not tab.is_visible(taken)
}

test "a school with two names that differ only by a doubled space opens, and either can be renamed"
    with test_tabs {
  var school = sample_school(march(1))
  school.yard.riders[RiderId(1)].name = "Arlo  Reid"
  tab = open_tab("/")
  save_school(tab, school)
  tab.reload()
  go_to(tab, "Riders")
  tab.click(css("tbody tr:nth-child({each(1, 2)}) button.name"))
  enter(tab, [("name", "Arlo Reid Jr")])
  tab.click("Save")
  expect tab.texts(css("tbody button.name", showing: "Arlo")).sorted()
    == ["AJ Arlo Reid Jr", "AR Arlo Reid"]
}

const spaces = [" ", "\t", "\n", "\u{a0}", "\u{2003}", "\u{202f}", "\u{3000}"]
type Space = Int where 0 <= it < 7

fn spaced(gaps: [List<Space>; 2]) -> Name {
  [first, second] = gaps.map(gap => gap.map(at => spaces[at]).join("")) else panic("there are two")
  Name.of("Old{first}Brown{second}GP") else panic("it has letters")
}

test "names are the same if they have white space in the same places, of any kind or length" (
  typed: [List<Space>; 2],
  other: [List<Space>; 2],
) {
  if typed.map(gap => gap.is_empty()) == other.map(gap => gap.is_empty()) {
    expect unused_name(spaced(typed), [spaced(other)]) fails _
  } else {
    expect unused_name(spaced(typed), [spaced(other)]) == spaced(typed)
  }
}
