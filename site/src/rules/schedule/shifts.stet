// What a shift does to the entered hours, when it's tried and when it's kept.
part of schedule

// Each minute that was entered as work is still work after a shift, and no other is. So a break
// moves with its workday, and both keep their lengths.
pub proof fn all_work_moves_with_shift(schedule: Schedule, shift: Int, minute: WeekMinute) {
  claim schedule.routine().shifted(shift).is_working((minute + shift).floor_mod(minutes_per_week))
    == schedule.is_working(minute)
}

// When work would start after a shift, if that's the same on every workday.
pub fn Schedule.common_start(self, shift: Int) -> Time? {
  claim every day in 0..7 {
    if result is some(start) and @work_on(day) is some(hours) {
      start == (hours.from + shift).floor_mod(minutes_per_day)
    }
  }

  starts = weekdays.filter_map(day => @work_on(day)?.from)
  first = try starts.first()
  if starts.all(start => start == first) {
    (first + shift).floor_mod(minutes_per_day)
  } else {
    none
  }
}

fn Hours.retyped(self, shift: Int) -> Hours {
  Hours {
    from: (@from + shift).floor_mod(minutes_per_day),
    to: (@to + shift).floor_mod(minutes_per_day),
  }
}

// Both are none, or else these begin `shift` later by the clock and last as long.
spec fn is_moved(after: Hours?, before: Hours?, shift: Int) -> Bool {
  earlier = before else return after is none
  after is some(later)
    and later.from == (earlier.from + shift).floor_mod(minutes_per_day)
    and later.length() == earlier.length()
}

fn Day.retyped(self, shift: Int) -> Day {
  var day = Day { ..self, own_work: @own_work.map(hours => hours.retyped(shift)) }
  if @own_break is some(:taken(hours)) { day.own_break = :taken(hours.retyped(shift)) }
  day
}

// What someone would get by retyping each time of work and break, `shift` minutes later. This is
// how a shift is kept. Each day's work still begins on that day, whereas in `Routine.shifted`,
// which is how a shift is tried, it may slide into the next day or the one before.
pub fn Schedule.retyped(self, shift: Int) -> Schedule {
  claim is_moved(result.work, @work, shift) and is_moved(result.usual_break, @usual_break, shift)
  claim every day in 0..7 {
    is_moved(result.days[day].own_work, @days[day].own_work, shift)
      and is_moved(result.break_on(day), @break_on(day), shift)
      and (result.days[day].own_break is none) == (@days[day].own_break is none)
  }

  // Travel, sleep and the days that are worked stay as they are.
  claim result
    == Schedule { ..self, work: result.work, usual_break: result.usual_break, days: result.days }
  claim every day in 0..7 {
    result.days[day].is_workday == @days[day].is_workday
      and result.days[day].own_sleep == @days[day].own_sleep
  }

  var schedule = Schedule {
    ..self,
    work: @work.retyped(shift),
    usual_break: @usual_break.map(hours => hours.retyped(shift)),
  }

  for edit day in schedule.days { day = day.retyped(shift) }
  schedule
}

// The days whose work a shift would make begin on another day. A day's work is the one that begins
// on it, so retyping those times sends the work to the other end of its own day instead.
pub fn Schedule.days_crossing_midnight(self, shift: Int) -> List<Weekday> {
  claim every day in 0..7 {
    hours = @days[day].own_work else @work
    result.has(day)
      == (@days[day].is_workday
        and hours.from != hours.to
        and (hours.from + shift < 0 or hours.from + shift >= minutes_per_day))
  }

  weekdays.filter(day => {
    @work_on(day) is some(hours)
      and hours.length() > 0
      and not (0 <= hours.from + shift < minutes_per_day)
  })
}

proof fn retyped_day_is_the_tried_one(
  schedule: Schedule,
  kept: Schedule,
  shift: i16,
  day: Weekday,
  minute: WeekMinute,
) {
  spec (before, after) =
    (schedule.days[day].own_work else schedule.work, kept.days[day].own_work else kept.work)

  require is_moved(after, before, shift)
    and is_moved(kept.break_on(day), schedule.break_on(day), shift)
  require kept.commute == schedule.commute
    and kept.days[day].is_workday == schedule.days[day].is_workday
  require not schedule.days_crossing_midnight(shift).has(day)

  claim kept.is_in_work_of(day, minute)
    == schedule.is_in_work_of(day, (minute - shift).floor_mod(minutes_per_week))
}

// Unless a start crosses midnight, retyping a shift gives the very week that was tried.
pub proof fn retyped_schedule_is_the_tried_one(schedule: Schedule, shift: i16, minute: WeekMinute) {
  require schedule.days_crossing_midnight(shift).is_empty()

  spec (kept, tried) = (schedule.retyped(shift).routine(), schedule.routine().shifted(shift))
  claim kept.is_working(minute) == tried.is_working(minute)
  claim kept.is_asleep(minute) == tried.is_asleep(minute)

  spec origin = (minute - shift).floor_mod(minutes_per_week)
  prove every day in 0..7 {
    schedule.retyped(shift).is_in_work_of(day, minute) == schedule.is_in_work_of(day, origin)
  } by {
    retyped_day_is_the_tried_one(schedule, schedule.retyped(shift), shift, day, minute)
  }

  all_work_moves_with_shift(schedule, shift, origin)
}
