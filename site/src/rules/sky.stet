// A day's sunrises and sunsets.
//
// Nothing solves for the time of a sunrise. The almanac says whether the sun is up in each minute,
// and a sunrise is a light minute that follows a dark one. So a day may have none, or two.
import ./almanac { Almanac }
import ./calendar { minutes_per_day }

// The sun crosses the horizon at this minute of the year.
pub data Crossing { minute: Int, is_sunrise: Bool }

pub type Sky = polar_day | polar_night | changing(List<Crossing>)

spec fn has_minute(almanac: Almanac, day: Int, is_light: Bool) -> Bool {
  any minute in 0..almanac.is_light.size {
    almanac.day_at(minute) == day and almanac.is_light[minute] == is_light
  }
}

pub fn on_day(almanac: Almanac, day: Int) -> Sky {
  claim if result is :changing(crossings) { crossings == crossings_on(almanac, day) }
  claim every minute in 0..almanac.is_light.size {
    if almanac.day_at(minute) == day and result is not :changing(_) {
      almanac.is_light[minute] == (result is :polar_day)
    }
  }

  // A polar day or night hides no sunrise or sunset, even one in its first minute.
  claim if result is not :changing(_) { crossings_on(almanac, day).is_empty() }

  // And any other day has a sunrise or a sunset, or at least has both light and dark.
  claim if result is :changing(crossings) and crossings.is_empty() {
    has_minute(almanac, day, true) and has_minute(almanac, day, false)
  }

  crossings = crossings_on(almanac, day)
  if not crossings.is_empty() { return :changing(crossings) }
  minutes = minutes_on(almanac, day)
  if minutes.all(minute => almanac.is_light[minute]) { return :polar_day }
  if minutes.all(minute => not almanac.is_light[minute]) { return :polar_night }

  // A clock that goes back across midnight splits a day in two, and the sun crossed in between.
  :changing(crossings)
}

pub fn crossings_on(almanac: Almanac, day: Int) -> List<Crossing> {
  // None is invented: the sun really was on the other side of the horizon a minute before.
  claim every crossing in result {
    0 < crossing.minute < almanac.is_light.size
      and almanac.day_at(crossing.minute) == day
      and almanac.is_light[crossing.minute] == crossing.is_sunrise
      and almanac.is_light[crossing.minute - 1] != crossing.is_sunrise
  }

  // And none is missed.
  claim every minute in 1..almanac.is_light.size {
    if almanac.day_at(minute) == day and almanac.is_light[minute] != almanac.is_light[minute - 1] {
      result.has(Crossing { minute, is_sunrise: almanac.is_light[minute] })
    }
  }

  // They come in the order that they happen, so none comes twice.
  claim every i in 1..result.size { result[i - 1].minute < result[i].minute }

  is_light = almanac.is_light
  minutes_on(almanac, day)
    .filter(minute => minute > 0 and is_light[minute] != is_light[minute - 1])
    .map(minute => Crossing { minute, is_sunrise: is_light[minute] })
}

fn minutes_on(almanac: Almanac, day: Int) -> List<Int> {
  claim every minute in result {
    0 <= minute < almanac.is_light.size and almanac.day_at(minute) == day
  }

  claim every minute in 0..almanac.is_light.size {
    if almanac.day_at(minute) == day { result.has(minute) }
  }

  claim every later in 0..result.size {
    every earlier in 0..later { result[earlier] < result[later] }
  }

  slack = almanac.clock.jump.abs()
  from = max(day * minutes_per_day - slack, 0)
  to = min((day + 1) * minutes_per_day + slack, almanac.is_light.size)
  var minutes = List<Int>()
  for minute in from..to {
    if almanac.day_at(minute) == day { minutes.push(minute) }
  }

  minutes
}
