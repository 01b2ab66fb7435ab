// Says how a minute of the year is spent, and counts the minutes that are spent in one way.
import ./almanac { Almanac, Stretch, end_of }
import ./calendar { Period, minutes_per_day, minutes_per_week }
import ./routine { Activity, Routine }

pub table Spent | activity: Activity | by_day: Bool | by_night: Bool {
  asleep        | :asleep            | true         | true
  busy          | :busy              | true         | true
  sunny         | :free              | true         | false
  dark          | :free              | false        | true
}

fn Spent.allows(self, is_light: Bool) -> Bool {
  if is_light { @by_day } else { @by_night }
}

// This is the definition, one minute at a time, that the quicker code below is proved to follow.
pub spec fn spent_at(almanac: Almanac, routine: Routine, minute: Int) -> Spent {
  weekday = almanac.calendar.weekday(almanac.day_at(minute))
  match routine.activity_at(weekday * minutes_per_day + almanac.time_at(minute)) {
    :asleep => :asleep
    :busy => :busy
    :free => if almanac.is_light[minute] { :sunny } else { :dark }
  }
}

// How many of the minutes in `from..to` fall in the period, and are spent in that way.
spec fn minutes_spent(
  almanac: Almanac,
  routine: Routine,
  period: Period,
  spent: Spent,
  from: Int,
  to: Int,
) -> Int {
  range_list(from, to).count(minute => {
    0 <= minute < almanac.is_light.size
      and period.has(almanac.day_at(minute))
      and spent_at(almanac, routine, minute) == spent
  })
}

pub spec fn true_count(almanac: Almanac, routine: Routine, period: Period, spent: Spent) -> Int {
  minutes_spent(almanac, routine, period, spent, 0, almanac.is_light.size)
}

// `totals` is a running total through the week, so a whole stretch takes one subtraction. That's
// what makes it quick enough to count the year again for every possible shift.
pub type Meter { pub readonly routine: Routine, pub readonly spent: Spent, totals: List<Int> }
  claim @totals.size == minutes_per_week + 1
  claim every minute in 0..minutes_per_week {
    counts = @routine.activity_at(minute) == @spent.activity
    @totals[minute + 1] == @totals[minute] + (if counts { 1 } else { 0 })
  }

pub fn Meter.new(routine: Routine, spent: Spent) -> Meter {
  claim result.routine == routine and result.spent == spent

  var totals = List.filled(minutes_per_week + 1, 0)
  for minute, activity in routine.activities() {
    totals[minute + 1] = totals[minute] + (if activity == spent.activity { 1 } else { 0 })
  }

  Meter { routine, spent, totals }
}

pub fn Meter.count(self, almanac: Almanac, period: Period) -> Int {
  claim result == true_count(almanac, @routine, period, @spent)

  var total = 0
  for i, stretch in almanac.stretches {
    invariant total
      == minutes_spent(almanac, @routine, period, @spent, 0, end_of(almanac.stretches, i))

    proof range_list_join(0, stretch.from, stretch.to)
    proof subtraction_counts(self, almanac, period, stretch, stretch.to - stretch.from)
    if period.has(stretch.day) and @spent.allows(stretch.is_light) {
      midnight = almanac.calendar.weekday(stretch.day) * minutes_per_day
      total += @totals[midnight + stretch.end_time()] - @totals[midnight + stretch.time]
    }
  }

  total
}

// The subtraction gives the true count for the first `length` minutes of a stretch.
proof fn subtraction_counts(
  meter: Meter,
  almanac: Almanac,
  period: Period,
  stretch: Stretch,
  length: Int,
) {
  require stretch.agrees_with(almanac.clock, almanac.is_light)
  require 0 <= length <= stretch.to - stretch.from

  spec start = almanac.calendar.weekday(stretch.day) * minutes_per_day + stretch.time
  spec counts = period.has(stretch.day) and meter.spent.allows(stretch.is_light)
  claim minutes_spent(
    almanac,
    meter.routine,
    period,
    meter.spent,
    stretch.from,
    stretch.from + length,
  ) == if counts { meter.totals[start + length] - meter.totals[start] } else { 0 }

  if length > 0 {
    subtraction_counts(meter, almanac, period, stretch, length - 1)
  }
}
