import ./samples { old_example }
import ./schedule { Hours }

test "any plan reads back from its link" (plan: Plan) {
  expect json.try_decode<Plan>(json.encode(plan)) == plan
}

test "an old plan has no break and one week, and is still the example" {
  read_back = json.decode<Plan>(old_example)
  expect read_back == Plan.example()
  expect read_back.second is none and read_back.schedule.usual_break is none
}

fn travel(plan: Plan) -> List<Int> { Side.all.map(side => plan.week(side).schedule.commute) }

fn set_travel(edit plan: Plan, side: Side, minutes: Int) {
  var week = plan.week(side)
  week.schedule.commute = minutes
  plan.set_week(side, week)
}

test "the second week begins as a copy, goes its own way, and is kept while it's off" {
  var plan = Plan.example()
  set_travel(edit plan, :there, 10)
  plan.switch_second_week(true)
  expect travel(plan) == [10, 10]
  set_travel(edit plan, :there, 20)
  set_travel(edit plan, :here, 5)
  expect travel(plan) == [5, 20]
  plan.switch_second_week(false)
  set_travel(edit plan, :there, 45)
  expect travel(plan) == [45, 45]
  plan.switch_second_week(true)
  expect travel(plan) == [45, 20]
}

test "a kept shift's limits mean the same times on the clock, up to four hours" {
  (earlier, later, shift, kept) = each(
    (120, 120, 60, (180, 60)),
    (120, 120, -90, (30, 210)),
    (0, 120, 120, (120, 0)),
    (240, 240, 60, (240, 180)),
    (240, 240, -15, (225, 240)),
  )

  var plan = Plan { ..Plan.example(), limits: Limits { earlier, later } }
  plan.keep_shift(:there, shift)
  expect (plan.limits.earlier, plan.limits.later) == kept
  expect plan.schedule.work == Hours { from: 540 + shift, to: 1020 + shift }
}

test "a shift isn't kept if it's past the limits, between the quarter hours or into sleep" {
  var plan = Plan.example()
  plan.keep_shift(:here, each(135, 10, -105))
  expect plan == Plan.example()
}

test "a start that crosses midnight isn't kept, whether or not that would overlap sleep" {
  var plan = Plan.example()
  plan.schedule.work = Hours { from: 23 * 60, to: 5 * 60 }
  plan.schedule.workday_sleep = Hours { from: 9 * 60, to: 16 * 60 }
  plan.schedule.day_off_sleep = plan.schedule.workday_sleep

  // Monday's 23:00 would become Monday's 01:00, when this worker is in bed.
  if each(false, true) { plan.schedule.set_sleep_on(0, Hours { from: 0, to: 8 * 60 }) }
  expect not plan.schedule.routine().shifted(120).has_clash()
  before = copy plan
  plan.keep_shift(:here, each(60, 120))
  expect plan == before and plan.week(:here).can_keep(45)
}

test "a day with empty work doesn't stop a shift" {
  var plan = Plan.example()
  plan.schedule.set_work_on(4, Hours { from: 23 * 60, to: 23 * 60 })
  plan.keep_shift(:here, 120)
  expect plan.schedule.work == Hours { from: 11 * 60, to: 19 * 60 }
}
