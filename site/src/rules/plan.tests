import ./samples { old_example }

test "any plan reads back from its link" (plan: Plan) {
  expect json.try_decode<Plan>(json.encode(plan)) == plan
}

test "an old plan has no break and one week, and is still the example" {
  read_back = json.decode<Plan>(old_example)
  expect read_back == Plan.example()
  expect read_back.second is none and read_back.schedule.usual_break is none
}

fn travel(plan: Plan) -> List<Int> { Side.all.map(side => plan.week(side).schedule.commute) }

fn set_travel(edit plan: Plan, side: Side, minutes: Int) {
  var week = plan.week(side)
  week.schedule.commute = minutes
  plan.set_week(side, week)
}

test "the second week begins as a copy, goes its own way, and is kept while it's off" {
  var plan = Plan.example()
  set_travel(edit plan, :there, 10)
  plan.switch_second_week(true)
  expect travel(plan) == [10, 10]
  set_travel(edit plan, :there, 20)
  set_travel(edit plan, :here, 5)
  expect travel(plan) == [5, 20]
  plan.switch_second_week(false)
  set_travel(edit plan, :there, 45)
  expect travel(plan) == [45, 45]
  plan.switch_second_week(true)
  expect travel(plan) == [45, 20]
}
