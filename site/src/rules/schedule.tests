import ./routine { Activity }

const monday = 0
const friday = 4
const saturday = 5
const sunday = 6

fn doing(schedule: Schedule, day: Int, hour: Int, minute: Int) -> Activity {
  schedule.routine().activities()[day * 1440 + hour * 60 + minute]
}

test "the commute is busy time on both sides of work" {
  week = Schedule.nine_to_five()
  expect doing(week, monday, 8, 29) == :free and doing(week, monday, 8, 30) == :busy
  expect doing(week, monday, 17, 29) == :busy and doing(week, monday, 17, 30) == :free
  expect doing(week, saturday, 12, 0) == :free
}

test "Friday night is late, and Sunday night is early" {
  week = Schedule.nine_to_five()
  expect doing(week, friday, 23, 30) == :free and doing(week, saturday, 8, 0) == :asleep
  expect doing(week, sunday, 23, 30) == :asleep and doing(week, monday, 8, 0) == :free
}

test "Friday's night shift runs into Saturday's sleep" {
  week = Schedule {
    ..Schedule.nine_to_five(),
    work: Hours { from: 22 * 60, to: 6 * 60 },
    workday_sleep: Hours { from: 8 * 60, to: 15 * 60 },
  }

  expect doing(week, monday, 3, 0) == :free and doing(week, friday, 3, 0) == :busy
  expect week.clashing_days() == [friday]
}

test "travel to work at 00:10 begins the evening before, even for a Monday" {
  week = Schedule {
    ..Schedule.nine_to_five(),
    work: Hours { from: 10, to: 8 * 60 },
    workday_sleep: Hours { from: 10 * 60, to: 18 * 60 },
  }

  evening = each(sunday, monday)
  expect doing(week, evening, 23, 39) == :free and doing(week, evening, 23, 40) == :busy
  expect doing(week, monday, 8, 29) == :busy and doing(week, monday, 8, 30) == :free
  expect doing(week, friday, 23, 40) == :free
}

test "a day that's switched off isn't worked, and has its own hours back when it's switched on" {
  var week = Schedule.nine_to_five()
  week.set_work_on(friday, Hours { from: 540, to: 720 })
  week.days[friday].is_workday = false
  expect doing(week, friday, 10, 0) == :free and not week.days[friday].has_own_hours()
  week.days[friday].is_workday = true
  expect doing(week, friday, 10, 0) == :busy and doing(week, friday, 13, 0) == :free
}

test "work of no length has no commute" {
  week = Schedule { ..Schedule.nine_to_five(), work: Hours { from: 540, to: 540 } }
  expect week.routine().work.is_empty()
}

test "a day keeps its own hours until they're set back to the usual ones" {
  var week = Schedule.nine_to_five()
  week.set_work_on(friday, Hours { from: 540, to: 720 })
  week.work.to = 18 * 60
  expect doing(week, friday, 13, 0) == :free and doing(week, monday, 18, 0) == :busy
  week.set_work_on(friday, Hours { from: 540, to: 18 * 60 })
  expect not week.days[friday].has_own_hours()
}

test "a day's own sleep outlasts its being switched off, and then a day off's hours are the usual" {
  var week = Schedule.nine_to_five()
  week.set_sleep_on(friday, Hours { from: 22 * 60, to: 6 * 60 })
  week.days[friday].is_workday = false
  expect doing(week, friday, 6, 0) == :free and week.days[friday].has_own_hours()
  week.set_sleep_on(friday, Hours { from: 0, to: 8 * 60 + 30 })
  expect doing(week, friday, 6, 0) == :asleep and not week.days[friday].has_own_hours()
}

test "any schedule makes a routine, whose clashes can be named" (week: Schedule) {
  expect week.routine().has_clash() == not week.clashing_days().is_empty()
}

test "a shifted start can pass midnight, and isn't named if the days differ" {
  var week = Schedule { ..Schedule.nine_to_five(), work: Hours { from: 23 * 60, to: 6 * 60 } }
  expect week.common_start(90) == 30
  week.set_work_on(friday, Hours { from: 540, to: 720 })
  expect week.common_start(90) is none
}

fn hours(from: Int, to: Int) -> Hours { Hours { from: from * 60, to: to * 60 } }

fn busy_minutes(schedule: Schedule) -> Int {
  schedule.routine().activities().count(it => it == :busy)
}

test "a break is free, with no travel round it, and moves with a shift" {
  week = Schedule { ..Schedule.nine_to_five(), usual_break: hours(12, 13) }
  shift = each(0, -45, 120)
  doings = week.routine().shifted(shift).activities()
  expect [509, 510, 719, 720, 779, 780, 1049, 1050].map(minute => doings[minute + shift])
    == [:free, :busy, :busy, :free, :free, :busy, :busy, :free]
}

test "a break applies only with work on both sides, and is only missed if it has a length" {
  (from, to, freed, is_missed) = each(
    (541, 1019, 478, false),
    (720, 721, 1, false),
    (540, 600, 0, true),
    (960, 1020, 0, true),
    (520, 530, 0, true),
    (1000, 1030, 0, true),
    (780, 720, 0, true),
    (720, 720, 0, false),
    (60, 60, 0, false),
  )

  week = Schedule { ..Schedule.nine_to_five(), usual_break: Hours { from, to } }
  expect busy_minutes(week) == 5 * (540 - freed)
  expect week.days_missing_break() == if is_missed { [0, 1, 2, 3, 4] } else { [] }
}

test "Sunday night's break may run past midnight, or begin after it" {
  var week = Schedule { ..Schedule.nine_to_five(), work: hours(22, 6), workday_sleep: hours(8, 15) }
  week.days[sunday].is_workday = true
  week.usual_break = hours(23, 1)
  expect doing(week, sunday, 22, 59) == :busy and doing(week, sunday, 23, 0) == :free
  expect doing(week, monday, 0, 59) == :free and doing(week, monday, 1, 0) == :busy
  week.usual_break = hours(2, 3)
  expect doing(week, monday, 1, 59) == :busy and doing(week, monday, 2, 0) == :free
  expect week.days_missing_break().is_empty()
}

test "sleep in a break is sleep, and isn't an overlap until it runs over" {
  var week = Schedule { ..Schedule.nine_to_five(), usual_break: hours(12, 14) }
  week.set_sleep_on(friday, hours(12, 14))
  expect doing(week, friday, 13, 0) == :asleep and week.clashing_days().is_empty()
  week.set_sleep_on(friday, each(Hours { from: 719, to: 840 }, Hours { from: 720, to: 841 }))
  expect week.clashing_days() == [friday]
}

test "the day before's work and travel cover a break" {
  var week = Schedule { ..Schedule.nine_to_five(), usual_break: hours(12, 13) }
  week.set_work_on(friday - 1, hours(20, 12))
  expect doing(week, friday, 12, 29) == :busy and doing(week, friday, 12, 30) == :free
}

test "a day keeps its own break, or its lack of one, until it's set back to the usual" {
  var week = Schedule { ..Schedule.nine_to_five(), usual_break: hours(12, 13) }
  week.set_break_on(monday, none)
  week.set_break_on(friday, hours(10, 11))
  week.usual_break = hours(14, 16)
  expect busy_minutes(week) == 5 * 540 - 3 * 120 - 60
  expect week.days[monday].has_own_hours() and week.days[friday].has_own_hours()
  week.set_break_on(monday, hours(14, 16))
  week.days[friday].is_workday = false
  expect not week.days.any(day => day.has_own_hours())
}

// This lives through each workday a minute at a time, watching the clock for its break.
test "any week's work and missed breaks are those of a walk through its days" (week: Schedule) {
  var is_busy = List.filled(10_080, false), missed = List<Weekday>()
  for day in weekdays {
    work = week.work_on(day) else continue
    rest = week.break_on(day) else work
    var times = List<Int>(), time: Int = work.from
    while time != work.to {
      times.push(time)
      time = (time + 1) % 1440
    }

    var (stop, resume) = (times.find(rest.from) else 0, times.find(rest.to) else 0)
    if not (0 < stop < resume) {
      (stop, resume) = (0, 0)
      if week.break_on(day) is not none and rest.from != rest.to { missed.push(day) }
    }

    if times.is_empty() { continue }
    for i in -week.commute..times.size + week.commute {
      if not (stop <= i < resume) {
        is_busy[(day * 1440 + work.from + i).floor_mod(10_080)] = true
      }
    }
  }

  expect Routine { ..week.routine(), sleep: [] }.activities().map(it => it == :busy) == is_busy
  expect week.days_missing_break() == missed
}

test "moving a week moves its usual work and break and each day's own, and nothing else" {
  var week = Schedule { ..Schedule.nine_to_five(), usual_break: hours(12, 13) }
  week.set_break_on(monday, none)
  week.set_sleep_on(monday, hours(22, 6))
  week.days[saturday] = Day {
    is_workday: false,
    own_work: hours(15, 23),
    own_break: :taken(hours(21, 22)),
  }

  var later = Schedule { ..week, work: hours(11, 19), usual_break: hours(14, 15) }
  later.days[saturday] = Day {
    is_workday: false,
    own_work: hours(17, 1),
    own_break: :taken(hours(23, 0)),
  }

  expect week.moved(120) == later and later.moved(-120) == week
}

test "a start that crosses midnight stays on its own day, which is named if it's worked" {
  var week = Schedule.nine_to_five()
  week.set_work_on(monday, hours(1, 5))
  week.set_work_on(monday + 1, hours(23, 23))
  week.set_work_on(friday, hours(23, 5))
  week.set_work_on(saturday, hours(23, 5))
  expect [-61, -60, 59, 60].map(shift => week.days_crossing_midnight(shift))
    == [[monday], [], [], [friday]]
  expect week.moved(60).work_on(friday) == hours(0, 6)
}

test "any moved week is the one that was tried, just if no start crosses midnight" (
  week: Schedule,
  quarters: i8,
) {
  shift = 15 * (Int(quarters) % 17)
  expect (week.moved(shift).routine() == week.routine().shifted(shift))
    == week.days_crossing_midnight(shift).is_empty()
  expect week.moved(shift).days_missing_break() == week.days_missing_break()
}
