// The days whose hours don't come out as they were probably meant to.
part of schedule

// The days whose work, or the journey to or from it, overlaps some day's sleep.
pub fn Schedule.clashing_days(self) -> List<Weekday> {
  claim every day in 0..7 {
    result.has(day)
      == any minute in 0..minutes_per_week { @is_in_work_of(day, minute) and @is_asleep(minute) }
  }

  routine = @routine()
  weekdays.filter(day => @clashes_on(day, routine))
}

fn Schedule.clashes_on(self, day: Weekday, routine: Routine) -> Bool {
  claim result == any minute in 0..minutes_per_week {
    @is_in_work_of(day, minute) and routine.is_asleep(minute)
  }

  @work_blocks(day).any(block => routine.cuts_into_sleep(block))
}

// The workdays whose work begins and ends at the same time.
pub fn Schedule.empty_workdays(self) -> List<Weekday> {
  // Every workday is either worked or named here, so none vanishes.
  claim every day in 0..7 {
    result.has(day)
      == (@days[day].is_workday
        and not any minute in 0..minutes_per_week { @is_in_work_of(day, minute) })
  }

  weekdays.filter(day => @days[day].is_workday and @work_blocks(day).is_empty())
}

// The workdays that get no break, because theirs isn't inside their work.
pub fn Schedule.days_missing_break(self) -> List<Weekday> {
  claim every day in 0..7 {
    result.has(day) == (@wanted_break(day) is some(rest) and not @has_room_for(day, rest))
  }

  weekdays.filter(day => {
    @work_on(day) is some(hours)
      and @break_on(day) is some(rest)
      and rest.length() > 0
      and hours.time_until(rest) is none
  })
}
