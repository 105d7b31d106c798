import ../losses { losses_between }
import ../small_yard { ann, ben, blue, fern, from_today, morning, pip, red, ride, today }
import ../yard_list { yard_list }

test "nothing is remembered of a rider, a horse or a saddle that's removed" {
  var school = school_with([ann_on_pip, ride(morning, ben, fern, blue)])
  match each(0..3) {
    0 => school.remove_rider(ann)
    1 => school.remove_horse(pip)
    else => school.remove_saddle(red)
  }

  expect school.plan_on(today).chosen == [ride(morning, ben, fern, blue)]
}

test "the yard list keeps a ridden ride, by name, once all three have been removed" {
  var school = school_with([ann_on_pip])
  school.record_work(today, 10 * 60)
  school.yard.horses[pip].name = "Pippin"
  school.remove_rider(ann)
  school.remove_horse(pip)
  school.remove_saddle(red)
  rounds = yard_list(json.decode<School>(json.encode(school)).board_on(today))
  expect rounds[0].jobs.map(job => "{job.rider}, {job.horse}, {job.saddle}") == ["Ann, Pippin, Red"]
  expect rounds[0].waiting.is_empty() and rounds[1].waiting == ["Ben", "Cat", "Dev"]

  school.copy_day(today, from_today(1))
  expect school.plan_on(from_today(1)).chosen.is_empty()
}

test "a new limit keeps a later day's ride, ahead of an earlier one that was only remembered" {
  var school = school_with([ride(noon, ben, pip, red), ann_on_pip])
  school.yard.horses[pip].allowance = 60
  school.copy_day(today, from_today(1))
  eased = Horse { ..school.yard.horses[pip], allowance: 300, seven_day_limit: 120 }
  before = copy school
  school.put_horse(pip, eased, [red])
  expect losses_between(before, school).is_empty()
  school.recall_rides(dawn, none)
  for days in 0..2 {
    expect school.board_on(from_today(days)).rides == [ride(noon, ben, pip, red)]
  }
}
