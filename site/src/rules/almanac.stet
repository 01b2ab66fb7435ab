// A year of light and dark in one place, as its clocks tell it.
import ./calendar { Calendar, minutes_per_day }
import ./clocks { WallClock }
import ./sun { Track }

// The minutes in `from..to`, during which the light and the date stay the same and the clock
// doesn't jump. `time` is the time of day at `from`, in minutes after midnight.
pub data Stretch { from: Int, to: Int, day: Int, time: Int, is_light: Bool }

pub fn Stretch.end_time(self) -> Int { @time + (@to - @from) }

// Stretches are a short way to write down `is_light` and `clock`, and are proved to agree with
// them.
pub type Almanac {
  pub readonly calendar: Calendar,
  pub readonly clock: WallClock,
  pub readonly is_light: Frozen<List<Bool>>,
  pub readonly stretches: List<Stretch>,
}
  claim @is_light.size == @clock.minute_count == @calendar.minute_count()
  claim are_end_to_end(@stretches, @is_light.size)
  claim every stretch in @stretches { stretch.agrees_with(@clock, @is_light) }

pub spec fn end_of(stretches: [Stretch], count: Int) -> Int {
  if 0 < count <= stretches.size { stretches[count - 1].to } else { 0 }
}

pub spec fn are_end_to_end(stretches: [Stretch], end: Int) -> Bool {
  end_of(stretches, stretches.size) == end
    and every i in 0..stretches.size { stretches[i].from == end_of(stretches, i) }
}

pub spec fn Stretch.agrees_with(self, clock: WallClock, is_light: [Bool]) -> Bool {
  0 <= @from < @to <= is_light.size
    and 0 <= @time
    and @time + (@to - @from) <= minutes_per_day
    and every minute in @from..@to {
      is_light[minute] == @is_light
        and clock.reading(minute) == @day * minutes_per_day + @time + (minute - @from)
    }
}

pub fn Almanac.new(calendar: Calendar, clock: WallClock, track: Track) -> Almanac {
  require clock.minute_count == calendar.minute_count()
  claim result.calendar == calendar and result.clock == clock
  claim every minute in 0..clock.minute_count { result.is_light[minute] == track.is_up(minute) }

  is_light = List.filled_by(clock.minute_count, minute => track.is_up(minute))
  stretches = stretches_of(clock, is_light)
  Almanac { calendar, clock, is_light: Frozen.of(is_light), stretches }
}

fn stretches_of(clock: WallClock, is_light: [Bool]) -> List<Stretch> {
  proved require is_light.size == clock.minute_count
  claim are_end_to_end(result, is_light.size)
  claim every stretch in result { stretch.agrees_with(clock, is_light) }

  var stretches = List<Stretch>(), minute = 0
  while minute < is_light.size {
    stretch = stretch_from(minute, clock, is_light)
    minute = stretch.to
    stretches.push(stretch)
  }

  stretches
}

fn stretch_from(from: Int, clock: WallClock, is_light: [Bool]) -> Stretch {
  proved require 0 <= from < is_light.size == clock.minute_count
  claim result.from == from and result.agrees_with(clock, is_light)

  reading = clock.reading(from)
  time = reading % minutes_per_day
  midnight = min(from + minutes_per_day - time, is_light.size)
  var to = from + 1
  while to < midnight
      and is_light[to] == is_light[from]
      and clock.reading(to) - reading == to - from {
    to += 1
  }

  Stretch { from, to, day: reading / minutes_per_day, time, is_light: is_light[from] }
}

pub fn Almanac.day_at(self, minute: Int) -> Int { @clock.reading(minute) / minutes_per_day }

pub fn Almanac.time_at(self, minute: Int) -> Int { @clock.reading(minute) % minutes_per_day }

pub fn Almanac.daylight(self) -> Int { @is_light.count(is_light => is_light) }
