test "a shifted start can pass midnight, and isn't named if the days differ" {
  var schedule = Schedule { ..Schedule.nine_to_five(), work: Hours { from: 23 * 60, to: 6 * 60 } }
  expect schedule.common_start(90) == 30
  schedule.set_work_on(friday, Hours { from: 540, to: 720 })
  expect schedule.common_start(90) is none
}

test "retyping a schedule moves its usual work and break and each day's own, and nothing else" {
  var schedule = Schedule { ..Schedule.nine_to_five(), usual_break: hours(12, 13) }
  schedule.set_break_on(monday, none)
  schedule.set_sleep_on(monday, hours(22, 6))
  schedule.days[saturday] = Day {
    is_workday: false,
    own_work: hours(15, 23),
    own_break: :taken(hours(21, 22)),
  }

  var later = Schedule { ..schedule, work: hours(11, 19), usual_break: hours(14, 15) }
  later.days[saturday] = Day {
    is_workday: false,
    own_work: hours(17, 1),
    own_break: :taken(hours(23, 0)),
  }

  expect schedule.retyped(120) == later and later.retyped(-120) == schedule
}

test "a start that crosses midnight stays on its own day, which is named if it's worked" {
  var schedule = Schedule.nine_to_five()
  schedule.set_work_on(monday, hours(1, 5))
  schedule.set_work_on(monday + 1, hours(23, 23))
  schedule.set_work_on(friday, hours(23, 5))
  schedule.set_work_on(saturday, hours(23, 5))
  expect [-61, -60, 59, 60].map(shift => schedule.days_crossing_midnight(shift))
    == [[monday], [], [], [friday]]
  expect schedule.retyped(60).work_on(friday) == hours(0, 6)
}

test "any retyped schedule is the one that was tried, just if no start crosses midnight" (
  schedule: Schedule,
  quarters: i8,
) {
  shift = 15 * (Int(quarters) % 17)
  expect (schedule.retyped(shift).routine() == schedule.routine().shifted(shift))
    == schedule.days_crossing_midnight(shift).is_empty()
  expect schedule.retyped(shift).days_missing_break() == schedule.days_missing_break()
}
