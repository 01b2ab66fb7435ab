import ./routine { Activity }

const monday = 0
const friday = 4
const saturday = 5
const sunday = 6

fn doing(schedule: Schedule, day: Int, hour: Int, minute: Int) -> Activity {
  schedule.routine().activities()[day * 1440 + hour * 60 + minute]
}

test "the commute is busy time on both sides of work" {
  schedule = Schedule.nine_to_five()
  expect doing(schedule, monday, 8, 29) == :free and doing(schedule, monday, 8, 30) == :busy
  expect doing(schedule, monday, 17, 29) == :busy and doing(schedule, monday, 17, 30) == :free
  expect doing(schedule, saturday, 12, 0) == :free
}

test "Friday night is late, and Sunday night is early" {
  schedule = Schedule.nine_to_five()
  expect doing(schedule, friday, 23, 30) == :free and doing(schedule, saturday, 8, 0) == :asleep
  expect doing(schedule, sunday, 23, 30) == :asleep and doing(schedule, monday, 8, 0) == :free
}

test "Friday's night shift runs into Saturday's sleep" {
  schedule = Schedule {
    ..Schedule.nine_to_five(),
    work: Hours { from: 22 * 60, to: 6 * 60 },
    workday_sleep: Hours { from: 8 * 60, to: 15 * 60 },
  }

  expect doing(schedule, monday, 3, 0) == :free and doing(schedule, friday, 3, 0) == :busy
  expect schedule.clashing_days() == [friday]
}

test "travel to work at 00:10 begins the evening before, even for a Monday" {
  schedule = Schedule {
    ..Schedule.nine_to_five(),
    work: Hours { from: 10, to: 8 * 60 },
    workday_sleep: Hours { from: 10 * 60, to: 18 * 60 },
  }

  evening = each(sunday, monday)
  expect doing(schedule, evening, 23, 39) == :free and doing(schedule, evening, 23, 40) == :busy
  expect doing(schedule, monday, 8, 29) == :busy and doing(schedule, monday, 8, 30) == :free
  expect doing(schedule, friday, 23, 40) == :free
}

test "a day that's switched off isn't worked, and has its own hours back when it's switched on" {
  var schedule = Schedule.nine_to_five()
  schedule.set_work_on(friday, Hours { from: 540, to: 720 })
  schedule.days[friday].is_workday = false
  expect doing(schedule, friday, 10, 0) == :free and not schedule.days[friday].uses_own_hours()
  schedule.days[friday].is_workday = true
  expect doing(schedule, friday, 10, 0) == :busy and doing(schedule, friday, 13, 0) == :free
}

test "a day that's switched off stores its own work and break, but doesn't use them" {
  var schedule = Schedule.nine_to_five()
  if each(false, true) {
    schedule.set_work_on(friday, hours(9, 12))
  } else {
    schedule.set_break_on(friday, hours(10, 11))
  }

  schedule.days[friday].is_workday = false
  expect schedule.days_storing_own_hours() == [friday]
    and not schedule.days[friday].uses_own_hours()
}

test "work of no length has no commute" {
  schedule = Schedule { ..Schedule.nine_to_five(), work: Hours { from: 540, to: 540 } }
  expect schedule.routine().work.is_empty()
}

test "a day keeps its own hours until they're set back to the usual ones" {
  var schedule = Schedule.nine_to_five()
  schedule.set_work_on(friday, Hours { from: 540, to: 720 })
  schedule.work.to = 18 * 60
  expect doing(schedule, friday, 13, 0) == :free and doing(schedule, monday, 18, 0) == :busy
  schedule.set_work_on(friday, Hours { from: 540, to: 18 * 60 })
  expect not schedule.days[friday].uses_own_hours()
}

test "a day's own sleep outlasts its being switched off, and then a day off's hours are the usual" {
  var schedule = Schedule.nine_to_five()
  schedule.set_sleep_on(friday, Hours { from: 22 * 60, to: 6 * 60 })
  schedule.days[friday].is_workday = false
  expect doing(schedule, friday, 6, 0) == :free and schedule.days[friday].uses_own_hours()
  schedule.set_sleep_on(friday, Hours { from: 0, to: 8 * 60 + 30 })
  expect doing(schedule, friday, 6, 0) == :asleep and not schedule.days[friday].uses_own_hours()
}

test "any schedule makes a routine, whose clashes can be named" (schedule: Schedule) {
  expect schedule.routine().has_clash() == not schedule.clashing_days().is_empty()
}

test "a shifted start can pass midnight, and isn't named if the days differ" {
  var schedule = Schedule { ..Schedule.nine_to_five(), work: Hours { from: 23 * 60, to: 6 * 60 } }
  expect schedule.common_start(90) == 30
  schedule.set_work_on(friday, Hours { from: 540, to: 720 })
  expect schedule.common_start(90) is none
}

fn hours(from: Int, to: Int) -> Hours { Hours { from: from * 60, to: to * 60 } }

fn busy_minutes(schedule: Schedule) -> Int {
  schedule.routine().activities().count(it => it == :busy)
}

test "a break is free, with no travel round it, and moves with a shift" {
  schedule = Schedule { ..Schedule.nine_to_five(), usual_break: hours(12, 13) }
  shift = each(0, -45, 120)
  doings = schedule.routine().shifted(shift).activities()
  expect [509, 510, 719, 720, 779, 780, 1049, 1050].map(minute => doings[minute + shift])
    == [:free, :busy, :busy, :free, :free, :busy, :busy, :free]
}

test "a break applies only with work on both sides, and is only missed if it has a length" {
  (from, to, freed, is_missed) = each(
    (541, 1019, 478, false),
    (720, 721, 1, false),
    (540, 600, 0, true),
    (960, 1020, 0, true),
    (520, 530, 0, true),
    (1000, 1030, 0, true),
    (780, 720, 0, true),
    (720, 720, 0, false),
    (60, 60, 0, false),
  )

  schedule = Schedule { ..Schedule.nine_to_five(), usual_break: Hours { from, to } }
  expect busy_minutes(schedule) == 5 * (540 - freed)
  expect schedule.days_missing_break() == if is_missed { [0, 1, 2, 3, 4] } else { [] }
}

test "Sunday night's break may run past midnight, or begin after it" {
  var schedule = Schedule {
    ..Schedule.nine_to_five(),
    work: hours(22, 6),
    workday_sleep: hours(8, 15),
  }

  schedule.days[sunday].is_workday = true
  schedule.usual_break = hours(23, 1)
  expect doing(schedule, sunday, 22, 59) == :busy and doing(schedule, sunday, 23, 0) == :free
  expect doing(schedule, monday, 0, 59) == :free and doing(schedule, monday, 1, 0) == :busy
  schedule.usual_break = hours(2, 3)
  expect doing(schedule, monday, 1, 59) == :busy and doing(schedule, monday, 2, 0) == :free
  expect schedule.days_missing_break().is_empty()
}

test "sleep in a break is sleep, and isn't an overlap until it runs over" {
  var schedule = Schedule { ..Schedule.nine_to_five(), usual_break: hours(12, 14) }
  schedule.set_sleep_on(friday, hours(12, 14))
  expect doing(schedule, friday, 13, 0) == :asleep and schedule.clashing_days().is_empty()
  schedule.set_sleep_on(friday, each(Hours { from: 719, to: 840 }, Hours { from: 720, to: 841 }))
  expect schedule.clashing_days() == [friday]
}

test "the day before's work and travel cover a break" {
  var schedule = Schedule { ..Schedule.nine_to_five(), usual_break: hours(12, 13) }
  schedule.set_work_on(friday - 1, hours(20, 12))
  expect doing(schedule, friday, 12, 29) == :busy and doing(schedule, friday, 12, 30) == :free
}

test "a day keeps its own break, or its lack of one, until it's set back to the usual" {
  var schedule = Schedule { ..Schedule.nine_to_five(), usual_break: hours(12, 13) }
  schedule.set_break_on(monday, none)
  schedule.set_break_on(friday, hours(10, 11))
  schedule.usual_break = hours(14, 16)
  expect busy_minutes(schedule) == 5 * 540 - 3 * 120 - 60
  expect schedule.days[monday].uses_own_hours() and schedule.days[friday].uses_own_hours()
  schedule.set_break_on(monday, hours(14, 16))
  schedule.days[friday].is_workday = false
  expect not schedule.days.any(day => day.uses_own_hours())
}

// This lives through each workday a minute at a time, watching the clock for its break.
test "any week's work and missed breaks are those of a walk through its days" (schedule: Schedule) {
  var is_busy = List.filled(10_080, false), missed = List<Weekday>()
  for day in weekdays {
    work = schedule.work_on(day) else continue
    rest = schedule.break_on(day) else work
    var times = List<Int>(), time: Int = work.from
    while time != work.to {
      times.push(time)
      time = (time + 1) % 1440
    }

    var (stop, resume) = (times.find(rest.from) else 0, times.find(rest.to) else 0)
    if not (0 < stop < resume) {
      (stop, resume) = (0, 0)
      if schedule.break_on(day) is not none and rest.from != rest.to { missed.push(day) }
    }

    if times.is_empty() { continue }
    for i in -schedule.commute..times.size + schedule.commute {
      if not (stop <= i < resume) {
        is_busy[(day * 1440 + work.from + i).floor_mod(10_080)] = true
      }
    }
  }

  expect Routine { ..schedule.routine(), sleep: [] }.activities().map(it => it == :busy) == is_busy
  expect schedule.days_missing_break() == missed
}

test "retyping a schedule moves its usual work and break and each day's own, and nothing else" {
  var schedule = Schedule { ..Schedule.nine_to_five(), usual_break: hours(12, 13) }
  schedule.set_break_on(monday, none)
  schedule.set_sleep_on(monday, hours(22, 6))
  schedule.days[saturday] = Day {
    is_workday: false,
    own_work: hours(15, 23),
    own_break: :taken(hours(21, 22)),
  }

  var later = Schedule { ..schedule, work: hours(11, 19), usual_break: hours(14, 15) }
  later.days[saturday] = Day {
    is_workday: false,
    own_work: hours(17, 1),
    own_break: :taken(hours(23, 0)),
  }

  expect schedule.retyped(120) == later and later.retyped(-120) == schedule
}

test "a start that crosses midnight stays on its own day, which is named if it's worked" {
  var schedule = Schedule.nine_to_five()
  schedule.set_work_on(monday, hours(1, 5))
  schedule.set_work_on(monday + 1, hours(23, 23))
  schedule.set_work_on(friday, hours(23, 5))
  schedule.set_work_on(saturday, hours(23, 5))
  expect [-61, -60, 59, 60].map(shift => schedule.days_crossing_midnight(shift))
    == [[monday], [], [], [friday]]
  expect schedule.retyped(60).work_on(friday) == hours(0, 6)
}

test "any retyped schedule is the one that was tried, just if no start crosses midnight" (
  schedule: Schedule,
  quarters: i8,
) {
  shift = 15 * (Int(quarters) % 17)
  expect (schedule.retyped(shift).routine() == schedule.routine().shifted(shift))
    == schedule.days_crossing_midnight(shift).is_empty()
  expect schedule.retyped(shift).days_missing_break() == schedule.days_missing_break()
}
