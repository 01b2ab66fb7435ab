// All that someone has told the page. Everything that it shows is worked out from this.
import json { Json }
import ./advice { Limits }
import ./calendar { Calendar, Period, minutes_per_week }
import ./cities
import ./place { Place }
import ./schedule { Schedule, retyped_schedule_is_the_tried_one }

pub table Side | label: Str {
  here         | "Living in"
  there        | "Moving to"
}

// The part of the year in which a shift should free the most sun.
pub type Goal = whole_year | winter

pub fn Goal.period(self, calendar: Calendar, place: Place) -> Period {
  spec winter_months = if place.latitude < 0.0 { [5, 6, 7] } else { [11, 12, 1] }
  claim every day in 0..calendar.day_count() {
    result.has(day)
      == (self == :whole_year or any month in winter_months { calendar.month(month).has(day) })
  }

  match self {
    :whole_year => calendar.whole_year()
    :winter => if place.is_southern() { calendar.months(5, 7) } else { calendar.months(11, 1) }
  }
}

// All that may differ between two jobs.
pub data Week is Json { schedule: Schedule, limits: Limits }

// Workdays never move, so a start that's taken across midnight can't be kept.
pub fn Week.can_keep(self, shift: Int) -> Bool {
  @limits.allow(shift)
    and @schedule.days_crossing_midnight(shift).is_empty()
    and not @schedule.retyped(shift).routine().has_clash()
}

// The new place's own week, which is kept while it's switched off.
pub data SecondWeek is Json { week: Week, is_on: Bool }

// `schedule` and `limits` are the first week. They aren't a Week, so that older links still open.
pub data Plan is Json {
  here: Place,
  there: Place,
  schedule: Schedule,
  limits: Limits,
  goal: Goal,
  second: SecondWeek? = none,
}

pub fn Plan.example() -> Plan {
  Plan {
    here: cities.named("Lisbon").place,
    there: cities.named("Tromsø").place,
    schedule: Schedule.nine_to_five(),
    limits: Limits { earlier: 120, later: 120 },
    goal: :whole_year,
  }
}

pub fn Plan.place(self, side: Side) -> edit Place {
  if side == :here { @here } else { @there }
}

pub fn Plan.has_two_weeks(self) -> Bool { @second?.is_on else false }

// The week that a place goes by.
pub fn Plan.week(self, side: Side) -> Week {
  claim if side == :there and @has_two_weeks() {
    result == @second?.week
  } else {
    result.schedule == @schedule and result.limits == @limits
  }

  if side == :there and @second is some(second) and second.is_on { return second.week }
  Week { schedule: @schedule, limits: @limits }
}

pub fn Plan.set_week(edit self, side: Side, week: Week) {
  claim @week(side) == week and @has_two_weeks() == old @has_two_weeks()
  claim @here == old @here and @there == old @there and @goal == old @goal

  // What's entered for one place never reaches the other's own week, even while that's off.
  claim every other: Side {
    if @has_two_weeks() and other != side { @week(other) == old @week(other) }
  }

  claim if not @has_two_weeks() { @second == old @second }

  if side == :there and @has_two_weeks() {
    @second = SecondWeek { week, is_on: true }
  } else {
    @schedule = week.schedule
    @limits = week.limits
  }
}

pub fn Plan.switch_second_week(edit self, is_on: Bool) {
  claim @has_two_weeks() == is_on and self == Plan { ..old self, second: @second }

  // The first week is only copied once, and the switch never loses or changes the second.
  claim if is_on and old @second is none { @week(:there) == @week(:here) }
  claim if old @second is some(kept) { @second?.week == kept.week }

  if @second is none and not is_on { return }
  @second = SecondWeek { week: @second?.week else @week(:here), is_on }
}

// Makes a shift the usual hours of the week that a place goes by.
pub fn Plan.keep_shift(edit self, side: Side, shift: Int) {
  spec before = old @week(side)
  claim if before.can_keep(shift) {
    @week(side).schedule == before.schedule.retyped(shift)
      and @week(side).limits.earlier == min(before.limits.earlier + shift, 240)
      and @week(side).limits.later == min(before.limits.later - shift, 240)
  } else {
    identical(self, old self)
  }

  // Nobody gets another week than the one that they tried.
  spec tried = before.schedule.routine().shifted(shift)
  claim identical(self, old self) or every minute in 0..minutes_per_week {
    kept = @week(side).schedule.routine()
    kept.is_working(minute) == tried.is_working(minute)
      and kept.is_asleep(minute) == tried.is_asleep(minute)
  }

  // Nobody is left with work or travel in their sleep.
  claim @week(side) == before or every minute in 0..minutes_per_week {
    not (@week(side).schedule.is_working(minute) and @week(side).schedule.is_asleep(minute))
  }

  claim @week(side).schedule.commute == before.schedule.commute
  claim @here == old @here and @there == old @there and @goal == old @goal
  claim @has_two_weeks() == old @has_two_weeks()
  claim every other: Side {
    if @has_two_weeks() and other != side { @week(other) == old @week(other) }
  }

  claim if not @has_two_weeks() { @second == old @second }

  week = @week(side)
  if not week.can_keep(shift) { return }

  prove every minute in 0..minutes_per_week {
    retyped = week.schedule.retyped(shift).routine()
    retyped.is_working(minute) == tried.is_working(minute)
      and retyped.is_asleep(minute) == tried.is_asleep(minute)
  } by {
    retyped_schedule_is_the_tried_one(week.schedule, i16(shift), minute)
  }

  @set_week(side, Week { schedule: week.schedule.retyped(shift), limits: week.limits.after(shift) })
}

// A shift that can be tried is refused just when it takes a start across midnight. So
// views/suggestion.stet only asks that.
pub proof fn tried_shift_can_be_kept(week: Week, shift: i16) {
  require advice.standing(week.schedule.routine(), week.limits, shift) == :possible

  claim week.can_keep(shift) == week.schedule.days_crossing_midnight(shift).is_empty()

  if not week.schedule.days_crossing_midnight(shift).is_empty() { return }
  spec kept = week.schedule.retyped(shift).routine()
  prove every minute in 0..minutes_per_week {
    not (kept.is_working(minute) and kept.is_asleep(minute))
  } by {
    retyped_schedule_is_the_tried_one(week.schedule, shift, minute)
  }
}
