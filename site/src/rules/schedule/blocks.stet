// Turns the entered hours into a routine, which is the blocks of sleep and work that are counted.
part of schedule

pub fn Schedule.routine(self) -> Routine {
  claim every minute in 0..minutes_per_week { result.is_asleep(minute) == @is_asleep(minute) }
  claim every minute in 0..minutes_per_week { result.is_working(minute) == @is_working(minute) }

  Routine {
    sleep: weekdays.map(day => @sleep_block(day)),
    work: weekdays.flat_map(day => @work_blocks(day)),
  }
}

fn Schedule.sleep_block(self, day: Weekday) -> Block {
  claim every minute in 0..minutes_per_week {
    result.covers(minute) == @is_in_sleep_of(day, minute)
  }

  hours = @sleep_on(day)
  Block.at(day * minutes_per_day + hours.to - hours.length(), hours.length())
}

// A day's work and travel, which a break cuts in two.
fn Schedule.work_blocks(self, day: Weekday) -> List<Block> {
  claim every minute in 0..minutes_per_week {
    (any block in result { block.covers(minute) }) == @is_in_work_of(day, minute)
  }

  // A block is never empty.
  claim every block in result { @is_in_work_of(day, block.start) }

  hours = @work_on(day) else return []
  if hours.length() == 0 { return [] }
  (start, length) = (day * minutes_per_day + hours.from - @commute, hours.length() + 2 * @commute)
  if @break_on(day) is some(rest) and hours.time_until(rest) is some(wait) {
    (stop, resume) = (@commute + wait, @commute + wait + rest.length())
    return [Block.at(start, stop), Block.at(start + resume, length - resume)]
  }

  [Block.at(start, length)]
}

// How many minutes into this work a break begins, if it has a length and there's work on both
// sides of it.
fn Hours.time_until(self, rest: Hours) -> Time? {
  wait = Hours { from: @from, to: rest.from }.length()
  if 0 < wait < wait + rest.length() < @length() { wait } else { none }
}

// Beside the same week with no breaks, the only change is from busy to free, and only while the
// clock is in the break of a day that would have been at work.
pub proof fn break_frees_only_its_own_minutes(
  schedule: Schedule,
  plain: Schedule,
  minute: WeekMinute,
) {
  require plain == Schedule { ..schedule, usual_break: none, days: plain.days }
  require every day in 0..7 {
    plain.days[day] == Day { ..schedule.days[day], own_break: none }
  }

  spec before = plain.routine().activity_at(minute)
  spec after = schedule.routine().activity_at(minute)
  claim after == before or (before == :busy and after == :free)
  claim after == before or any day in 0..7 {
    plain.is_in_work_of(day, minute)
      and schedule.break_on(day) is some(rest)
      and (minute - rest.from).floor_mod(minutes_per_day) < rest.length()
  }

  prove every day in 0..7 {
    if schedule.is_in_break_of(day, minute) {
      schedule.break_on(day) is some(rest)
        and (minute - rest.from).floor_mod(minutes_per_day) < rest.length()
    }
  }

  prove every day in 0..7 {
    schedule.is_in_work_of(day, minute)
      == (plain.is_in_work_of(day, minute) and not schedule.is_in_break_of(day, minute))
  }
}
