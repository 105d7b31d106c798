import test_tabs { open_tab }
import ../page_tests/steps { march, press_all, save_school, saved_school }
import ../rules/plan { Plan }
import ../rules/small_yard { ann, ben, fern, friday, morning, pip, red, ride }

with test_tabs

test "easing a rule takes no ride off any day, however long ago or far ahead" {
  set_time_limit(120s)
  (screen, button, field, text) = each(
    ("Horses", "Edit Pip", "carrying_limit", "80"),
    ("Riders", "Edit Ann", "weight", "60"),
    ("Saddles", "Edit Red", "weight", "5"),
  )

  // Ann's ride is a kilogram over the limit, so Ben has the saddle.
  var day = friday()
  day.yard.riders[ann].weight = 65.0
  bens = ride(morning, ben, fern, red)
  plan = Plan { lessons: day.lessons, chosen: [ride(morning, ann, pip, red), bens] }
  dates = [-400, -7, -1, 0, 1, 400].filter_map(days => march(1).plus_days(days))

  tab = open_tab("/")
  plans = Map.of(dates, it => (it, plan))
  save_school(tab, School { yard: day.yard, plans })
  press_all(tab, screen, [button], entries: [(field, text)])

  eased = saved_school(tab)
  expect eased.yard != day.yard
  expect dates.filter(it => eased.board_on(it).all_rides() != [bens]) == []
}
