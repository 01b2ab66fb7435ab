test "a day that's switched off isn't worked, and has its own hours back when it's switched on" {
  var schedule = Schedule.nine_to_five()
  schedule.set_work_on(friday, Hours { from: 540, to: 720 })
  schedule.days[friday].is_workday = false
  expect doing(schedule, friday, 10, 0) == :free and not schedule.days[friday].uses_own_hours()
  schedule.days[friday].is_workday = true
  expect doing(schedule, friday, 10, 0) == :busy and doing(schedule, friday, 13, 0) == :free
}

test "a day that's switched off stores its own work and break, but doesn't use them" {
  var schedule = Schedule.nine_to_five()
  if each(false, true) {
    schedule.set_work_on(friday, hours(9, 12))
  } else {
    schedule.set_break_on(friday, hours(10, 11))
  }

  schedule.days[friday].is_workday = false
  expect schedule.days_storing_own_hours() == [friday]
    and not schedule.days[friday].uses_own_hours()
}

test "a day keeps its own hours until they're set back to the usual ones" {
  var schedule = Schedule.nine_to_five()
  schedule.set_work_on(friday, Hours { from: 540, to: 720 })
  schedule.work.to = 18 * 60
  expect doing(schedule, friday, 13, 0) == :free and doing(schedule, monday, 18, 0) == :busy
  schedule.set_work_on(friday, Hours { from: 540, to: 18 * 60 })
  expect not schedule.days[friday].uses_own_hours()
}

test "a day's own sleep outlasts its being switched off, and then a day off's hours are the usual" {
  var schedule = Schedule.nine_to_five()
  schedule.set_sleep_on(friday, Hours { from: 22 * 60, to: 6 * 60 })
  schedule.days[friday].is_workday = false
  expect doing(schedule, friday, 6, 0) == :free and schedule.days[friday].uses_own_hours()
  schedule.set_sleep_on(friday, Hours { from: 0, to: 8 * 60 + 30 })
  expect doing(schedule, friday, 6, 0) == :asleep and not schedule.days[friday].uses_own_hours()
}

test "a day keeps its own break, or its lack of one, until it's set back to the usual" {
  var schedule = Schedule { ..Schedule.nine_to_five(), usual_break: hours(12, 13) }
  schedule.set_break_on(monday, none)
  schedule.set_break_on(friday, hours(10, 11))
  schedule.usual_break = hours(14, 16)
  expect busy_minutes(schedule) == 5 * 540 - 3 * 120 - 60
  expect schedule.days[monday].uses_own_hours() and schedule.days[friday].uses_own_hours()
  schedule.set_break_on(monday, hours(14, 16))
  schedule.days[friday].is_workday = false
  expect not schedule.days.any(day => day.uses_own_hours())
}
