import ./routine { Activity }

const monday = 0
const friday = 4
const saturday = 5
const sunday = 6

fn doing(schedule: Schedule, day: Int, hour: Int, minute: Int) -> Activity {
  schedule.routine().activities()[day * 1440 + hour * 60 + minute]
}

test "the commute is busy time on both sides of work" {
  week = Schedule.nine_to_five()
  expect doing(week, monday, 8, 29) == :free and doing(week, monday, 8, 30) == :busy
  expect doing(week, monday, 17, 29) == :busy and doing(week, monday, 17, 30) == :free
  expect doing(week, saturday, 12, 0) == :free
}

test "Friday night is late, and Sunday night is early" {
  week = Schedule.nine_to_five()
  expect doing(week, friday, 23, 30) == :free and doing(week, saturday, 8, 0) == :asleep
  expect doing(week, sunday, 23, 30) == :asleep and doing(week, monday, 8, 0) == :free
}

test "Friday's night shift runs into Saturday's sleep" {
  week = Schedule {
    ..Schedule.nine_to_five(),
    work: Hours { from: 22 * 60, to: 6 * 60 },
    workday_sleep: Hours { from: 8 * 60, to: 15 * 60 },
  }

  expect doing(week, monday, 3, 0) == :free and doing(week, friday, 3, 0) == :busy
  expect week.clashing_days() == [friday]
}

test "travel to work at 00:10 begins the evening before, even for a Monday" {
  week = Schedule {
    ..Schedule.nine_to_five(),
    work: Hours { from: 10, to: 8 * 60 },
    workday_sleep: Hours { from: 10 * 60, to: 18 * 60 },
  }

  evening = each(sunday, monday)
  expect doing(week, evening, 23, 39) == :free and doing(week, evening, 23, 40) == :busy
  expect doing(week, monday, 8, 29) == :busy and doing(week, monday, 8, 30) == :free
  expect doing(week, friday, 23, 40) == :free
}

test "a day that's switched off isn't worked, and has its own hours back when it's switched on" {
  var week = Schedule.nine_to_five()
  week.set_work_on(friday, Hours { from: 540, to: 720 })
  week.days[friday].is_workday = false
  expect doing(week, friday, 10, 0) == :free and not week.days[friday].has_own_hours()
  week.days[friday].is_workday = true
  expect doing(week, friday, 10, 0) == :busy and doing(week, friday, 13, 0) == :free
}

test "work of no length has no commute" {
  week = Schedule { ..Schedule.nine_to_five(), work: Hours { from: 540, to: 540 } }
  expect week.routine().work.is_empty()
}

test "a day keeps its own hours until they're set back to the usual ones" {
  var week = Schedule.nine_to_five()
  week.set_work_on(friday, Hours { from: 540, to: 720 })
  week.work.to = 18 * 60
  expect doing(week, friday, 13, 0) == :free and doing(week, monday, 18, 0) == :busy
  week.set_work_on(friday, Hours { from: 540, to: 18 * 60 })
  expect not week.days[friday].has_own_hours()
}

test "a day's own sleep outlasts its being switched off, and then a day off's hours are the usual" {
  var week = Schedule.nine_to_five()
  week.set_sleep_on(friday, Hours { from: 22 * 60, to: 6 * 60 })
  week.days[friday].is_workday = false
  expect doing(week, friday, 6, 0) == :free and week.days[friday].has_own_hours()
  week.set_sleep_on(friday, Hours { from: 0, to: 8 * 60 + 30 })
  expect doing(week, friday, 6, 0) == :asleep and not week.days[friday].has_own_hours()
}

test "any schedule makes a routine, whose clashes can be named" (week: Schedule) {
  expect week.routine().has_clash() == not week.clashing_days().is_empty()
}

test "a shifted start can pass midnight, and isn't named if the days differ" {
  var week = Schedule { ..Schedule.nine_to_five(), work: Hours { from: 23 * 60, to: 6 * 60 } }
  expect week.common_start(90) == 30
  week.set_work_on(friday, Hours { from: 540, to: 720 })
  expect week.common_start(90) is none
}
