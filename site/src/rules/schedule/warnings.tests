test "Friday's night shift runs into Saturday's sleep" {
  schedule = Schedule {
    ..Schedule.nine_to_five(),
    work: Hours { from: 22 * 60, to: 6 * 60 },
    workday_sleep: Hours { from: 8 * 60, to: 15 * 60 },
  }

  expect doing(schedule, monday, 3, 0) == :free and doing(schedule, friday, 3, 0) == :busy
  expect schedule.clashing_days() == [friday]
}

test "any schedule makes a routine, whose clashes can be named" (schedule: Schedule) {
  expect schedule.routine().has_clash() == not schedule.clashing_days().is_empty()
}

test "a break applies only with work on both sides, and is only missed if it has a length" {
  (from, to, freed, is_missed) = each(
    (541, 1019, 478, false),
    (720, 721, 1, false),
    (540, 600, 0, true),
    (960, 1020, 0, true),
    (520, 530, 0, true),
    (1000, 1030, 0, true),
    (780, 720, 0, true),
    (720, 720, 0, false),
    (60, 60, 0, false),
  )

  schedule = Schedule { ..Schedule.nine_to_five(), usual_break: Hours { from, to } }
  expect busy_minutes(schedule) == 5 * (540 - freed)
  expect schedule.days_missing_break() == if is_missed { [0, 1, 2, 3, 4] } else { [] }
}

test "sleep in a break is sleep, and isn't an overlap until it runs over" {
  var schedule = Schedule { ..Schedule.nine_to_five(), usual_break: hours(12, 14) }
  schedule.set_sleep_on(friday, hours(12, 14))
  expect doing(schedule, friday, 13, 0) == :asleep and schedule.clashing_days().is_empty()
  schedule.set_sleep_on(friday, each(Hours { from: 719, to: 840 }, Hours { from: 720, to: 841 }))
  expect schedule.clashing_days() == [friday]
}
