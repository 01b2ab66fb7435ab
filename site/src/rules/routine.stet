// A week of sleep and work, by the clock. Its minutes are counted from the start of Monday, and the
// end of Sunday wraps round to there.
import ./calendar { minutes_per_week }

pub type WeekMinute = Int where 0 <= it < minutes_per_week
pub type Length = Int where 0 <= it <= minutes_per_week

pub type Activity = asleep | busy | free

pub data Block { start: WeekMinute, length: Length }

pub fn Block.at(start: Int, length: Length) -> Block {
  Block { start: start.floor_mod(minutes_per_week), length }
}

pub fn Block.covers(self, minute: Int) -> Bool {
  claim if 0 <= minute < minutes_per_week {
    result == ((minute - @start).floor_mod(minutes_per_week) < @length)
  }

  @start <= minute < @start + @length or minute < @start + @length - minutes_per_week
}

fn Block.overlaps(self, other: Block) -> Bool {
  claim result == any minute in 0..minutes_per_week { @covers(minute) and other.covers(minute) }

  // If they share any minute, they share one at which one of them starts.
  [@start, other.start].any(minute => @covers(minute) and other.covers(minute))
}

// Work includes the journeys there and back. A workday with a break is two blocks, and the break is
// the gap between them.
pub data Routine { sleep: List<Block>, work: List<Block> }

pub spec fn Routine.is_asleep(self, minute: Int) -> Bool {
  any block in @sleep { block.covers(minute) }
}

pub spec fn Routine.is_working(self, minute: Int) -> Bool {
  any block in @work { block.covers(minute) }
}

// Someone may enter work that overlaps their sleep. Those minutes count once, as sleep.
pub spec fn Routine.activity_at(self, minute: Int) -> Activity {
  if @is_asleep(minute) { :asleep } else if @is_working(minute) { :busy } else { :free }
}

// What's being done in each minute of the week.
pub fn Routine.activities(self) -> List<Activity> {
  claim result.size == minutes_per_week
  claim every minute in 0..minutes_per_week { result[minute] == @activity_at(minute) }

  var activities = List.filled(minutes_per_week, Activity.free)
  paint(edit activities, @work, :busy)
  paint(edit activities, @sleep, :asleep)
  activities
}

fn paint(edit activities: [Activity], blocks: [Block], activity: Activity) {
  proved require activities.size == minutes_per_week
  claim every minute in 0..minutes_per_week {
    is_covered = any block in blocks { block.covers(minute) }
    activities[minute] == if is_covered { activity } else { old activities[minute] }
  }

  for block in blocks {
    end = block.start + block.length
    activities[block.start..min(end, minutes_per_week)].fill(activity)
    activities[..max(end - minutes_per_week, 0)].fill(activity)
  }
}

// The same routine with all its work moved later, or earlier if `shift` is negative. This is how a
// shift is tried, and work may slide into another day. Keeping one uses `Schedule.retyped`, which
// leaves each day's work on its day, so the two only agree if no start crosses midnight.
pub fn Routine.shifted(self, shift: Int) -> Routine {
  claim never panics
  claim result.sleep == @sleep and result.work.size == @work.size
  claim every i in 0..@work.size {
    result.work[i].length == @work[i].length
      and result.work[i].start == (@work[i].start + shift).floor_mod(minutes_per_week)
  }

  within_week = shift.floor_mod(minutes_per_week)
  Routine {
    sleep: @sleep,
    work: @work.map(block => Block.at(block.start + within_week, block.length)),
  }
}

// A shift carries each minute of work along, and adds none.
pub proof fn work_moves_whole(routine: Routine, shift: Int, minute: WeekMinute) {
  claim routine.shifted(shift).is_working((minute + shift).floor_mod(minutes_per_week))
    == routine.is_working(minute)
}

pub fn Routine.cuts_into_sleep(self, work: Block) -> Bool {
  claim result == any minute in 0..minutes_per_week { work.covers(minute) and @is_asleep(minute) }

  @sleep.any(sleep => sleep.overlaps(work))
}

pub fn Routine.has_clash(self) -> Bool {
  claim result == any minute in 0..minutes_per_week { @is_asleep(minute) and @is_working(minute) }

  @work.any(work => @cuts_into_sleep(work))
}
