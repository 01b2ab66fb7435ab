// What the entered hours mean, a minute at a time. The claims in the other parts go by these. They
// read the fields themselves and call none of that code, so that they share no slip with it.
part of schedule

pub spec fn Schedule.is_asleep(self, minute: Int) -> Bool {
  any day in 0..7 { @is_in_sleep_of(day, minute) }
}

pub spec fn Schedule.is_working(self, minute: Int) -> Bool {
  any day in 0..7 { @is_in_work_of(day, minute) }
}

spec fn Schedule.is_in_sleep_of(self, day: Weekday, minute: Int) -> Bool {
  usual = if @days[day].is_workday { @workday_sleep } else { @day_off_sleep }
  hours = @days[day].own_sleep else usual
  bedtime = if hours.from <= hours.to { hours.from } else { hours.from - minutes_per_day }
  is_between(minute, day, bedtime, hours.to)
}

spec fn Schedule.is_in_work_of(self, day: Weekday, minute: Int) -> Bool {
  hours = @days[day].own_work else @work
  @days[day].is_workday
    and hours.from != hours.to
    and is_between(minute, day, hours.from - @commute, next(hours.to, hours.from) + @commute)
    and not @is_in_break_of(day, minute)
}

// The break that's entered for a workday, unless its times are equal.
spec fn Schedule.wanted_break(self, day: Weekday) -> Hours? {
  entered: Hours? = match @days[day].own_break {
    none => @usual_break
    some(:skipped) => none
    some(:taken(hours)) => hours
  }

  if @days[day].is_workday and entered is some(hours) and hours.from != hours.to {
    hours
  } else {
    none
  }
}

// It begins after the day's work begins, and ends before that ends.
spec fn Schedule.has_room_for(self, day: Weekday, rest: Hours) -> Bool {
  hours = @days[day].own_work else @work
  hours.from < next(rest.from, hours.from) < next(rest.to, hours.from) < next(hours.to, hours.from)
}

spec fn Schedule.is_in_break_of(self, day: Weekday, minute: Int) -> Bool {
  start = (@days[day].own_work else @work).from
  @wanted_break(day) is some(rest)
    and @has_room_for(day, rest)
    and is_between(minute, day, next(rest.from, start), next(rest.to, start))
}

// When the clock first shows `time`, from `start` on. That may be past midnight.
spec fn next(time: Time, start: Time) -> Int {
  if start <= time { time } else { time + minutes_per_day }
}

// `from` and `to` count from the midnight that begins the day, and may reach into the week before
// or the week after.
spec fn is_between(minute: Int, day: Weekday, from: Int, to: Int) -> Bool {
  time = minute - day * minutes_per_day
  from <= time < to or from <= time - minutes_per_week < to or from <= time + minutes_per_week < to
}
