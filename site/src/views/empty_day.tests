import test_tabs { open_tab, wait }
import ../page_tests/steps { amend, copy_day, edit_lesson, mount_of }

with test_tabs

test "a copied day keeps a ride that had returned to the board, and not the one that it replaced" {
  set_time_limit(120s)
  tab = open_tab("/")
  edit_lesson(tab, "Pole clinic", [("starts", "11:35")])
  amend(tab, "Horses", "Fern", [("day_off", "monday")])
  expect mount_of(tab, "Freya") == "Maple Brown GP"
  expect mount_of(tab, "Ines") == "Needs a horse Fern has the day off"

  wait(each(0h, 22h))
  copy_day(tab, 1, 2)
  expect mount_of(tab, "Freya") == "Maple Brown GP"
  expect mount_of(tab, "Ines")
    == "Needs a horse Fern needs the Brown GP, which is on Maple at 11:35–12:20"
}
