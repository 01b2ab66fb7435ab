test "the commute is busy time on both sides of work" {
  schedule = Schedule.nine_to_five()
  expect doing(schedule, monday, 8, 29) == :free and doing(schedule, monday, 8, 30) == :busy
  expect doing(schedule, monday, 17, 29) == :busy and doing(schedule, monday, 17, 30) == :free
  expect doing(schedule, saturday, 12, 0) == :free
}

test "Friday night is late, and Sunday night is early" {
  schedule = Schedule.nine_to_five()
  expect doing(schedule, friday, 23, 30) == :free and doing(schedule, saturday, 8, 0) == :asleep
  expect doing(schedule, sunday, 23, 30) == :asleep and doing(schedule, monday, 8, 0) == :free
}

test "travel to work at 00:10 begins the evening before, even for a Monday" {
  schedule = Schedule {
    ..Schedule.nine_to_five(),
    work: Hours { from: 10, to: 8 * 60 },
    workday_sleep: Hours { from: 10 * 60, to: 18 * 60 },
  }

  evening = each(sunday, monday)
  expect doing(schedule, evening, 23, 39) == :free and doing(schedule, evening, 23, 40) == :busy
  expect doing(schedule, monday, 8, 29) == :busy and doing(schedule, monday, 8, 30) == :free
  expect doing(schedule, friday, 23, 40) == :free
}

test "work of no length has no commute" {
  schedule = Schedule { ..Schedule.nine_to_five(), work: Hours { from: 540, to: 540 } }
  expect schedule.routine().work.is_empty()
}

test "a break is free, with no travel round it, and moves with a shift" {
  schedule = Schedule { ..Schedule.nine_to_five(), usual_break: hours(12, 13) }
  shift = each(0, -45, 120)
  doings = schedule.routine().shifted(shift).activities()
  expect [509, 510, 719, 720, 779, 780, 1049, 1050].map(minute => doings[minute + shift])
    == [:free, :busy, :busy, :free, :free, :busy, :busy, :free]
}

test "Sunday night's break may run past midnight, or begin after it" {
  var schedule = Schedule {
    ..Schedule.nine_to_five(),
    work: hours(22, 6),
    workday_sleep: hours(8, 15),
  }

  schedule.days[sunday].is_workday = true
  schedule.usual_break = hours(23, 1)
  expect doing(schedule, sunday, 22, 59) == :busy and doing(schedule, sunday, 23, 0) == :free
  expect doing(schedule, monday, 0, 59) == :free and doing(schedule, monday, 1, 0) == :busy
  schedule.usual_break = hours(2, 3)
  expect doing(schedule, monday, 1, 59) == :busy and doing(schedule, monday, 2, 0) == :free
  expect schedule.days_missing_break().is_empty()
}

test "the day before's work and travel cover a break" {
  var schedule = Schedule { ..Schedule.nine_to_five(), usual_break: hours(12, 13) }
  schedule.set_work_on(friday - 1, hours(20, 12))
  expect doing(schedule, friday, 12, 29) == :busy and doing(schedule, friday, 12, 30) == :free
}

// This lives through each workday a minute at a time, watching the clock for its break.
test "any week's work and missed breaks are those of a walk through its days" (schedule: Schedule) {
  var is_busy = List.filled(10_080, false), missed = List<Weekday>()
  for day in weekdays {
    work = schedule.work_on(day) else continue
    rest = schedule.break_on(day) else work
    var times = List<Int>(), time: Int = work.from
    while time != work.to {
      times.push(time)
      time = (time + 1) % 1440
    }

    var (stop, resume) = (times.find(rest.from) else 0, times.find(rest.to) else 0)
    if not (0 < stop < resume) {
      (stop, resume) = (0, 0)
      if schedule.break_on(day) is not none and rest.from != rest.to { missed.push(day) }
    }

    if times.is_empty() { continue }
    for i in -schedule.commute..times.size + schedule.commute {
      if not (stop <= i < resume) {
        is_busy[(day * 1440 + work.from + i).floor_mod(10_080)] = true
      }
    }
  }

  expect Routine { ..schedule.routine(), sleep: [] }.activities().map(it => it == :busy) == is_busy
  expect schedule.days_missing_break() == missed
}
