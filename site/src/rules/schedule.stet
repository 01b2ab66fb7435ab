// A week's hours as someone enters them: the usual ones, and any days that differ.
import json { Json }
import ./calendar { Weekday, minutes_per_day, minutes_per_week, weekdays }
import ./routine { Block, Routine, WeekMinute }

part schedule/meaning, schedule/own_hours, schedule/blocks, schedule/warnings, schedule/shifts

// Minutes after midnight.
pub type Time = Int where 0 <= it < minutes_per_day

pub type Commute = Int where 0 <= it <= 240

// These run past midnight if `to` is before `from`, and are empty if the two are the same.
pub data Hours is Json { from: Time, to: Time }

pub fn Hours.length(self) -> Time { (@to - @from).floor_mod(minutes_per_day) }

// A break of one day's own, which may be to have none.
pub type OwnBreak = skipped | taken(Hours)
pub OwnBreak is Json

pub data Day is Json {
  is_workday: Bool,
  own_work: Hours? = none,
  own_sleep: Hours? = none,
  own_break: OwnBreak? = none,
}

// A day's work is the work that begins on it, and its sleep is the sleep that ends on it. So Sunday
// night belongs to Monday, and gets a workday's bedtime.
pub data Schedule is Json {
  work: Hours,
  usual_break: Hours? = none,
  commute: Commute,
  workday_sleep: Hours,
  day_off_sleep: Hours,
  days: [Day; 7],
}

pub fn Schedule.nine_to_five() -> Schedule {
  (on, off) = (Day { is_workday: true }, Day { is_workday: false })
  Schedule {
    work: Hours { from: 9 * 60, to: 17 * 60 },
    commute: 30,
    workday_sleep: Hours { from: 23 * 60, to: 7 * 60 },
    day_off_sleep: Hours { from: 0, to: 8 * 60 + 30 },
    days: [on, on, on, on, on, off, off],
  }
}

fn Schedule.usual_sleep(self, day: Weekday) -> Hours {
  if @days[day].is_workday { @workday_sleep } else { @day_off_sleep }
}

pub fn Schedule.sleep_on(self, day: Weekday) -> Hours {
  @days[day].own_sleep else @usual_sleep(day)
}

pub fn Schedule.work_on(self, day: Weekday) -> Hours? {
  // A day off is never worked, whatever hours it once had.
  claim (result is none) == not @days[day].is_workday

  if @days[day].is_workday { @days[day].own_work else @work } else { none }
}

// The break that a day is given, whether or not its work has room for it.
pub fn Schedule.break_on(self, day: Weekday) -> Hours? {
  match @days[day].own_break {
    none => @usual_break
    some(:skipped) => none
    some(:taken(hours)) => hours
  }
}
