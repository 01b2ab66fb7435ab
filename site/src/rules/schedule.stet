// A week as someone enters it: the usual hours, and any days that differ from them.
import json { Json }
import ./calendar { Weekday, minutes_per_day, minutes_per_week }
import ./routine { Block, Routine, WeekMinute }

// Minutes after midnight.
pub type Time = Int where 0 <= it < minutes_per_day

pub type Commute = Int where 0 <= it <= 240

// These run past midnight if `to` is before `from`, and are empty if the two are the same.
pub data Hours is Json { from: Time, to: Time }

pub fn Hours.length(self) -> Time { (@to - @from).floor_mod(minutes_per_day) }

// A break of one day's own, which may be to have none.
pub type OwnBreak = skipped | taken(Hours)
pub OwnBreak is Json

pub data Day is Json {
  is_workday: Bool,
  own_work: Hours? = none,
  own_sleep: Hours? = none,
  own_break: OwnBreak? = none,
}

// A day that's switched off still stores any work and break of its own, but only uses its sleep.
pub fn Day.uses_own_hours(self) -> Bool {
  @own_sleep is not none or (@is_workday and (@own_work is not none or @own_break is not none))
}

// A day's work is the work that begins on it, and its sleep is the sleep that ends on it. So Sunday
// night belongs to Monday, and gets a workday's bedtime.
pub data Schedule is Json {
  work: Hours,
  usual_break: Hours? = none,
  commute: Commute,
  workday_sleep: Hours,
  day_off_sleep: Hours,
  days: [Day; 7],
}

// These say what the entered hours mean, a minute at a time. They read the fields themselves, so
// that they share no slip with the code below.
spec fn Schedule.is_in_sleep_of(self, day: Weekday, minute: Int) -> Bool {
  usual = if @days[day].is_workday { @workday_sleep } else { @day_off_sleep }
  hours = @days[day].own_sleep else usual
  bedtime = if hours.from <= hours.to { hours.from } else { hours.from - minutes_per_day }
  is_between(minute, day, bedtime, hours.to)
}

spec fn Schedule.is_in_work_of(self, day: Weekday, minute: Int) -> Bool {
  hours = @days[day].own_work else @work
  @days[day].is_workday
    and hours.from != hours.to
    and is_between(minute, day, hours.from - @commute, next(hours.to, hours.from) + @commute)
    and not @is_in_break_of(day, minute)
}

// The break that's entered for a workday, unless its times are equal.
spec fn Schedule.wanted_break(self, day: Weekday) -> Hours? {
  entered: Hours? = match @days[day].own_break {
    none => @usual_break
    some(:skipped) => none
    some(:taken(hours)) => hours
  }

  if @days[day].is_workday and entered is some(hours) and hours.from != hours.to {
    hours
  } else {
    none
  }
}

// It begins after the day's work begins, and ends before that ends.
spec fn Schedule.has_room_for(self, day: Weekday, rest: Hours) -> Bool {
  hours = @days[day].own_work else @work
  hours.from < next(rest.from, hours.from) < next(rest.to, hours.from) < next(hours.to, hours.from)
}

spec fn Schedule.is_in_break_of(self, day: Weekday, minute: Int) -> Bool {
  start = (@days[day].own_work else @work).from
  @wanted_break(day) is some(rest)
    and @has_room_for(day, rest)
    and is_between(minute, day, next(rest.from, start), next(rest.to, start))
}

// When the clock first shows `time`, from `start` on. That may be past midnight.
spec fn next(time: Time, start: Time) -> Int {
  if start <= time { time } else { time + minutes_per_day }
}

// `from` and `to` count from the midnight that begins the day, and may reach into the week before
// or the week after.
spec fn is_between(minute: Int, day: Weekday, from: Int, to: Int) -> Bool {
  time = minute - day * minutes_per_day
  from <= time < to or from <= time - minutes_per_week < to or from <= time + minutes_per_week < to
}

pub spec fn Schedule.is_asleep(self, minute: Int) -> Bool {
  any day in 0..7 { @is_in_sleep_of(day, minute) }
}

pub spec fn Schedule.is_working(self, minute: Int) -> Bool {
  any day in 0..7 { @is_in_work_of(day, minute) }
}

pub fn Schedule.nine_to_five() -> Schedule {
  (on, off) = (Day { is_workday: true }, Day { is_workday: false })
  Schedule {
    work: Hours { from: 9 * 60, to: 17 * 60 },
    commute: 30,
    workday_sleep: Hours { from: 23 * 60, to: 7 * 60 },
    day_off_sleep: Hours { from: 0, to: 8 * 60 + 30 },
    days: [on, on, on, on, on, off, off],
  }
}

fn Schedule.usual_sleep(self, day: Weekday) -> Hours {
  if @days[day].is_workday { @workday_sleep } else { @day_off_sleep }
}

pub fn Schedule.sleep_on(self, day: Weekday) -> Hours {
  @days[day].own_sleep else @usual_sleep(day)
}

pub fn Schedule.work_on(self, day: Weekday) -> Hours? {
  // A day off is never worked, whatever hours it once had.
  claim (result is none) == not @days[day].is_workday

  if @days[day].is_workday { @days[day].own_work else @work } else { none }
}

// The break that a day is given, whether or not its work has room for it.
pub fn Schedule.break_on(self, day: Weekday) -> Hours? {
  match @days[day].own_break {
    none => @usual_break
    some(:skipped) => none
    some(:taken(hours)) => hours
  }
}

spec fn Schedule.differs_only_on(self, day: Weekday, before: Schedule) -> Bool {
  self == Schedule { ..before, days: @days }
    and every other in 0..7 { other == day or @days[other] == before.days[other] }
}

// A day that's set back to the usual hours follows them again.
pub fn Schedule.set_sleep_on(edit self, day: Weekday, hours: Hours) {
  claim @sleep_on(day) == hours
  claim (@days[day].own_sleep is none) == (hours == @usual_sleep(day))
  claim @days[day] == Day { ..old @days[day], own_sleep: @days[day].own_sleep }
  claim @differs_only_on(day, old self)

  @days[day].own_sleep = if hours == @usual_sleep(day) { none } else { hours }
}

pub fn Schedule.set_work_on(edit self, day: Weekday, hours: Hours) {
  claim if @days[day].is_workday { @work_on(day) == hours }
  claim (@days[day].own_work is none) == (hours == @work)
  claim @days[day] == Day { ..old @days[day], own_work: @days[day].own_work }
  claim @differs_only_on(day, old self)

  @days[day].own_work = if hours == @work { none } else { hours }
}

pub fn Schedule.set_break_on(edit self, day: Weekday, hours: Hours?) {
  claim @break_on(day) == hours
  claim (@days[day].own_break is none) == (hours == @usual_break)
  claim @days[day] == Day { ..old @days[day], own_break: @days[day].own_break }
  claim @differs_only_on(day, old self)

  own: OwnBreak = if hours is some(taken) { :taken(taken) } else { :skipped }
  @days[day].own_break = if hours == @usual_break { none } else { own }
}

// These have anything of their own, even work or a break that's unused while they're switched off.
pub fn Schedule.days_storing_own_hours(self) -> List<Weekday> {
  weekdays.filter(day => @days[day] != Day { is_workday: @days[day].is_workday })
}

pub fn Schedule.forget_own_hours(edit self) {
  claim every day in 0..7 { @days[day] == Day { is_workday: old @days[day].is_workday } }
  claim self == Schedule { ..old self, days: @days }

  // The days that the page asks about are just those that lose something.
  claim every day in 0..7 {
    (@days[day] != old @days[day]) == (old @days_storing_own_hours()).has(day)
  }

  for edit day in @days { day = Day { is_workday: day.is_workday } }
}

fn Schedule.sleep_block(self, day: Weekday) -> Block {
  claim every minute in 0..minutes_per_week {
    result.covers(minute) == @is_in_sleep_of(day, minute)
  }

  hours = @sleep_on(day)
  Block.at(day * minutes_per_day + hours.to - hours.length(), hours.length())
}

// How many minutes into this work a break begins, if it has a length and there's work on both
// sides of it.
fn Hours.time_until(self, rest: Hours) -> Time? {
  wait = Hours { from: @from, to: rest.from }.length()
  if 0 < wait < wait + rest.length() < @length() { wait } else { none }
}

// A day's work and travel, which a break cuts in two.
fn Schedule.work_blocks(self, day: Weekday) -> List<Block> {
  claim every minute in 0..minutes_per_week {
    (any block in result { block.covers(minute) }) == @is_in_work_of(day, minute)
  }

  // A block is never empty.
  claim every block in result { @is_in_work_of(day, block.start) }

  hours = @work_on(day) else return []
  if hours.length() == 0 { return [] }
  (start, length) = (day * minutes_per_day + hours.from - @commute, hours.length() + 2 * @commute)
  if @break_on(day) is some(rest) and hours.time_until(rest) is some(wait) {
    (stop, resume) = (@commute + wait, @commute + wait + rest.length())
    return [Block.at(start, stop), Block.at(start + resume, length - resume)]
  }

  [Block.at(start, length)]
}

pub const weekdays: [Weekday; 7] = [0, 1, 2, 3, 4, 5, 6]

pub fn Schedule.routine(self) -> Routine {
  claim every minute in 0..minutes_per_week { result.is_asleep(minute) == @is_asleep(minute) }
  claim every minute in 0..minutes_per_week { result.is_working(minute) == @is_working(minute) }

  Routine {
    sleep: weekdays.map(day => @sleep_block(day)),
    work: weekdays.flat_map(day => @work_blocks(day)),
  }
}

// Beside the same week with no breaks, the only change is from busy to free, and only while the
// clock is in the break of a day that would have been at work.
pub proof fn break_frees_only_its_own_minutes(
  schedule: Schedule,
  plain: Schedule,
  minute: WeekMinute,
) {
  require plain == Schedule { ..schedule, usual_break: none, days: plain.days }
  require every day in 0..7 {
    plain.days[day] == Day { ..schedule.days[day], own_break: none }
  }

  spec before = plain.routine().activity_at(minute)
  spec after = schedule.routine().activity_at(minute)
  claim after == before or (before == :busy and after == :free)
  claim after == before or any day in 0..7 {
    plain.is_in_work_of(day, minute)
      and schedule.break_on(day) is some(rest)
      and (minute - rest.from).floor_mod(minutes_per_day) < rest.length()
  }

  prove every day in 0..7 {
    if schedule.is_in_break_of(day, minute) {
      schedule.break_on(day) is some(rest)
        and (minute - rest.from).floor_mod(minutes_per_day) < rest.length()
    }
  }

  prove every day in 0..7 {
    schedule.is_in_work_of(day, minute)
      == (plain.is_in_work_of(day, minute) and not schedule.is_in_break_of(day, minute))
  }
}

// Each minute that was entered as work is still work after a shift, and no other is. So a break
// moves with its workday, and both keep their lengths.
pub proof fn all_work_moves_with_shift(schedule: Schedule, shift: Int, minute: WeekMinute) {
  claim schedule.routine().shifted(shift).is_working((minute + shift).floor_mod(minutes_per_week))
    == schedule.is_working(minute)
}

// The days whose work, or the journey to or from it, overlaps some day's sleep.
pub fn Schedule.clashing_days(self) -> List<Weekday> {
  claim every day in 0..7 {
    result.has(day)
      == any minute in 0..minutes_per_week { @is_in_work_of(day, minute) and @is_asleep(minute) }
  }

  routine = @routine()
  weekdays.filter(day => @clashes_on(day, routine))
}

fn Schedule.clashes_on(self, day: Weekday, routine: Routine) -> Bool {
  claim result == any minute in 0..minutes_per_week {
    @is_in_work_of(day, minute) and routine.is_asleep(minute)
  }

  @work_blocks(day).any(block => routine.cuts_into_sleep(block))
}

// The workdays whose work begins and ends at the same time.
pub fn Schedule.empty_workdays(self) -> List<Weekday> {
  // Every workday is either worked or named here, so none vanishes.
  claim every day in 0..7 {
    result.has(day)
      == (@days[day].is_workday
        and not any minute in 0..minutes_per_week { @is_in_work_of(day, minute) })
  }

  weekdays.filter(day => @days[day].is_workday and @work_blocks(day).is_empty())
}

// The workdays that get no break, because theirs isn't inside their work.
pub fn Schedule.days_missing_break(self) -> List<Weekday> {
  claim every day in 0..7 {
    result.has(day) == (@wanted_break(day) is some(rest) and not @has_room_for(day, rest))
  }

  weekdays.filter(day => {
    @work_on(day) is some(hours)
      and @break_on(day) is some(rest)
      and rest.length() > 0
      and hours.time_until(rest) is none
  })
}

// When work would start after a shift, if that's the same on every workday.
pub fn Schedule.common_start(self, shift: Int) -> Time? {
  claim every day in 0..7 {
    if result is some(start) and @work_on(day) is some(hours) {
      start == (hours.from + shift).floor_mod(minutes_per_day)
    }
  }

  starts = weekdays.filter_map(day => @work_on(day)?.from)
  first = try starts.first()
  if starts.all(start => start == first) {
    (first + shift).floor_mod(minutes_per_day)
  } else {
    none
  }
}

fn Hours.retyped(self, shift: Int) -> Hours {
  Hours {
    from: (@from + shift).floor_mod(minutes_per_day),
    to: (@to + shift).floor_mod(minutes_per_day),
  }
}

// Both are none, or else these begin `shift` later by the clock and last as long.
spec fn is_moved(after: Hours?, before: Hours?, shift: Int) -> Bool {
  earlier = before else return after is none
  after is some(later)
    and later.from == (earlier.from + shift).floor_mod(minutes_per_day)
    and later.length() == earlier.length()
}

fn Day.retyped(self, shift: Int) -> Day {
  var day = Day { ..self, own_work: @own_work.map(hours => hours.retyped(shift)) }
  if @own_break is some(:taken(hours)) { day.own_break = :taken(hours.retyped(shift)) }
  day
}

// What someone would get by retyping each time of work and break, `shift` minutes later. This is
// how a shift is kept. Each day's work still begins on that day, whereas in `Routine.shifted`,
// which is how a shift is tried, it may slide into the next day or the one before.
pub fn Schedule.retyped(self, shift: Int) -> Schedule {
  claim is_moved(result.work, @work, shift) and is_moved(result.usual_break, @usual_break, shift)
  claim every day in 0..7 {
    is_moved(result.days[day].own_work, @days[day].own_work, shift)
      and is_moved(result.break_on(day), @break_on(day), shift)
      and (result.days[day].own_break is none) == (@days[day].own_break is none)
  }

  // Travel, sleep and the days that are worked stay as they are.
  claim result
    == Schedule { ..self, work: result.work, usual_break: result.usual_break, days: result.days }
  claim every day in 0..7 {
    result.days[day].is_workday == @days[day].is_workday
      and result.days[day].own_sleep == @days[day].own_sleep
  }

  var schedule = Schedule {
    ..self,
    work: @work.retyped(shift),
    usual_break: @usual_break.map(hours => hours.retyped(shift)),
  }

  for edit day in schedule.days { day = day.retyped(shift) }
  schedule
}

// The days whose work a shift would make begin on another day. A day's work is the one that begins
// on it, so retyping those times sends the work to the other end of its own day instead.
pub fn Schedule.days_crossing_midnight(self, shift: Int) -> List<Weekday> {
  claim every day in 0..7 {
    hours = @days[day].own_work else @work
    result.has(day)
      == (@days[day].is_workday
        and hours.from != hours.to
        and (hours.from + shift < 0 or hours.from + shift >= minutes_per_day))
  }

  weekdays.filter(day => {
    @work_on(day) is some(hours)
      and hours.length() > 0
      and not (0 <= hours.from + shift < minutes_per_day)
  })
}

proof fn retyped_day_is_the_tried_one(
  schedule: Schedule,
  kept: Schedule,
  shift: i16,
  day: Weekday,
  minute: WeekMinute,
) {
  spec (before, after) =
    (schedule.days[day].own_work else schedule.work, kept.days[day].own_work else kept.work)

  require is_moved(after, before, shift)
    and is_moved(kept.break_on(day), schedule.break_on(day), shift)
  require kept.commute == schedule.commute
    and kept.days[day].is_workday == schedule.days[day].is_workday
  require not schedule.days_crossing_midnight(shift).has(day)

  claim kept.is_in_work_of(day, minute)
    == schedule.is_in_work_of(day, (minute - shift).floor_mod(minutes_per_week))
}

// Unless a start crosses midnight, retyping a shift gives the very week that was tried.
pub proof fn retyped_schedule_is_the_tried_one(schedule: Schedule, shift: i16, minute: WeekMinute) {
  require schedule.days_crossing_midnight(shift).is_empty()

  spec (kept, tried) = (schedule.retyped(shift).routine(), schedule.routine().shifted(shift))
  claim kept.is_working(minute) == tried.is_working(minute)
  claim kept.is_asleep(minute) == tried.is_asleep(minute)

  spec origin = (minute - shift).floor_mod(minutes_per_week)
  prove every day in 0..7 {
    schedule.retyped(shift).is_in_work_of(day, minute) == schedule.is_in_work_of(day, origin)
  } by {
    retyped_day_is_the_tried_one(schedule, schedule.retyped(shift), shift, day, minute)
  }

  all_work_moves_with_shift(schedule, shift, origin)
}
