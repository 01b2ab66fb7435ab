// Lays a routine over a year, and adds up where the time goes.
import fields
import ./almanac { Almanac }
import ./calendar { Period }
import ./meter { Meter, Spent, true_count }
import ./routine { Routine }

// These are all in minutes.
pub data Tally { asleep: Int, busy: Int, sunny: Int, dark: Int }
pub Tally is fields.Fields

pub fn Tally.free(self) -> Int { @sunny + @dark }

pub fn Tally.total(self) -> Int { @asleep + @busy + @sunny + @dark }

pub fn Tally.minutes(self, spent: Spent) -> Int {
  match spent {
    :asleep => @asleep
    :busy => @busy
    :sunny => @sunny
    :dark => @dark
  }
}

pub spec fn Tally.is_true_of(self, almanac: Almanac, routine: Routine, period: Period) -> Bool {
  every spent: Spent {
    @minutes(spent) == true_count(almanac, routine, period, spent)
  }
}

pub data Ledger { year: Tally, months: List<Tally>, days: List<Tally> }

pub fn Ledger.new(almanac: Almanac, routine: Routine) -> Ledger {
  claim result.year.is_true_of(almanac, routine, almanac.calendar.whole_year())
  claim result.months.size == 12 and result.days.size == almanac.calendar.day_count()
  claim every i in 0..12 {
    result.months[i].is_true_of(almanac, routine, almanac.calendar.month(i + 1))
  }

  claim every day in 0..result.days.size {
    result.days[day].is_true_of(almanac, routine, Period.only(day))
  }

  // No minute is lost or counted twice, whatever the clocks do and however the blocks overlap.
  claim result.year.total() == almanac.calendar.minute_count()

  calendar = almanac.calendar
  meters = Meters {
    asleep: Meter(routine, :asleep),
    busy: Meter(routine, :busy),
    sunny: Meter(routine, :sunny),
    dark: Meter(routine, :dark),
  }

  Ledger {
    year: meters.tally(almanac, calendar.whole_year()),
    months: List.filled_by(12, i => meters.tally(almanac, calendar.month(i + 1))),
    days: List.filled_by(calendar.day_count(), day => meters.tally(almanac, Period.only(day))),
  }
}

pub fn Ledger.sunless_days(self) -> Int { @days.count(day => day.sunny == 0) }

// None of the days in `from..to` has free sun, given that the next year begins with `days_after`
// that have none.
spec fn Ledger.is_sunless(self, from: Int, to: Int, days_after: Int) -> Bool {
  0 <= from
    and to <= @days.size + days_after
    and every day in from..min(to, @days.size) { @days[day].sunny == 0 }
}

// The most days in a row with no free sun, of those runs that begin in this year. One that reaches
// New Year carries on for `days_after`, but none is counted for more than a year.
pub fn Ledger.longest_sunless_run(self, days_after: Size) -> Int {
  // There's a run that long, and none that's longer.
  claim 0 <= result <= @days.size
  claim result == 0 or any from in 0..@days.size { @is_sunless(from, from + result, days_after) }
  claim every from in 0..@days.size {
    every to in from..=from + @days.size {
      if @is_sunless(from, to, days_after) { to - from <= result }
    }
  }

  var longest = 0
  for first in 0..@days.size {
    run = @days[first..].find_where(day => day.sunny != 0) else (@days.size - first + days_after)
    longest = max(longest, run)
  }

  min(longest, @days.size)
}

data Meters { asleep: Meter, busy: Meter, sunny: Meter, dark: Meter }

fn Meters.tally(self, almanac: Almanac, period: Period) -> Tally {
  Tally {
    asleep: @asleep.count(almanac, period),
    busy: @busy.count(almanac, period),
    sunny: @sunny.count(almanac, period),
    dark: @dark.count(almanac, period),
  }
}
