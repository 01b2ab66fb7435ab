// Giving a day hours of its own, and taking them away.
part of schedule

spec fn Schedule.differs_only_on(self, day: Weekday, before: Schedule) -> Bool {
  self == Schedule { ..before, days: @days }
    and every other in 0..7 { other == day or @days[other] == before.days[other] }
}

// A day that's set back to the usual hours follows them again.
pub fn Schedule.set_sleep_on(edit self, day: Weekday, hours: Hours) {
  claim @sleep_on(day) == hours
  claim (@days[day].own_sleep is none) == (hours == @usual_sleep(day))
  claim @days[day] == Day { ..old @days[day], own_sleep: @days[day].own_sleep }
  claim @differs_only_on(day, old self)

  @days[day].own_sleep = if hours == @usual_sleep(day) { none } else { hours }
}

pub fn Schedule.set_work_on(edit self, day: Weekday, hours: Hours) {
  claim if @days[day].is_workday { @work_on(day) == hours }
  claim (@days[day].own_work is none) == (hours == @work)
  claim @days[day] == Day { ..old @days[day], own_work: @days[day].own_work }
  claim @differs_only_on(day, old self)

  @days[day].own_work = if hours == @work { none } else { hours }
}

pub fn Schedule.set_break_on(edit self, day: Weekday, hours: Hours?) {
  claim @break_on(day) == hours
  claim (@days[day].own_break is none) == (hours == @usual_break)
  claim @days[day] == Day { ..old @days[day], own_break: @days[day].own_break }
  claim @differs_only_on(day, old self)

  own: OwnBreak = if hours is some(taken) { :taken(taken) } else { :skipped }
  @days[day].own_break = if hours == @usual_break { none } else { own }
}

// A day that's switched off still stores any work and break of its own, but only uses its sleep.
fn Day.uses_own_hours(self) -> Bool {
  @own_sleep is not none or (@is_workday and (@own_work is not none or @own_break is not none))
}

pub fn Schedule.days_using_own_hours(self) -> List<Weekday> {
  weekdays.filter(day => @days[day].uses_own_hours())
}

// These have anything of their own, even work or a break that's unused while they're switched off.
pub fn Schedule.days_storing_own_hours(self) -> List<Weekday> {
  weekdays.filter(day => @days[day] != Day { is_workday: @days[day].is_workday })
}

pub fn Schedule.forget_own_hours(edit self) {
  claim every day in 0..7 { @days[day] == Day { is_workday: old @days[day].is_workday } }
  claim self == Schedule { ..old self, days: @days }

  // The days that the page asks about are just those that lose something.
  claim every day in 0..7 {
    (@days[day] != old @days[day]) == (old @days_storing_own_hours()).has(day)
  }

  for edit day in @days { day = Day { is_workday: day.is_workday } }
}
