// How the light moves from an hourglass to its jars. This is only for show, and no figure on the
// page depends on it.
import random
import ../rules/almanac { Almanac }
import ../rules/calendar { minutes_per_day }
import ../rules/routine { Routine }
import ./frame { Frame, Point }

// The glass lets go of its grains from the top down, and each then takes a while to land.
const sweep_seconds = 2.2
const flight_seconds = 2.0
const whole_seconds = sweep_seconds + flight_seconds

// This is prime, so that the grains don't line up from one day to the next.
const minutes_per_grain = 97

// Levels run from 0 for an empty jar to 1 for a full one.
pub type Pour { levels: List<F64>, seconds: F64 }

pub fn Pour.starting(levels: [F64]) -> Pour { Pour { levels, seconds: 0.0 } }

pub fn Pour.finished(levels: [F64]) -> Pour { Pour { levels, seconds: whole_seconds } }

pub fn Pour.is_flowing(self) -> Bool { @seconds < whole_seconds }

// Moves time on, and eases each jar toward its true level.
pub fn Pour.advance(edit self, targets: [F64], seconds: F64) {
  @seconds = min(@seconds + seconds, whole_seconds)
  for jar, target in targets {
    gap = (target - @levels[jar]) * (-9.0 * seconds).exp()
    @levels[jar] = if gap.abs() < 0.002 { target } else { target - gap }
  }
}

pub fn Pour.level(self, jar: Int) -> F64 {
  landed = (@seconds - flight_seconds) / sweep_seconds * 12.0 - F64(jar)
  if @is_flowing() { @levels[jar] * landed.clamp(0.0, 1.0) } else { @levels[jar] }
}

// One free and sunny minute, which stands for those around it. `haste` and `drift` are random,
// from 0 to 1, so that the grains fall as sand does and not in ranks.
pub data Grain { row: Int, time: Int, jar: Int, haste: F64, drift: F64 }

pub fn grains(frame: Frame, almanac: Almanac, routine: Routine) -> List<Grain> {
  activities = routine.activities()
  var found = List<Grain>(), chance = random.new(1)
  for minute in 0..almanac.is_light.size by minutes_per_grain {
    (day, time) = (almanac.day_at(minute), almanac.time_at(minute))
    is_free = activities[frame.calendar.weekday(day) * minutes_per_day + time] == :free
    if is_free and almanac.is_light[minute] {
      jar = frame.jar_of(frame.calendar.date(day).month)
      (haste, drift) = (chance.float(), chance.float())
      found.push(Grain { row: frame.row_of(day), time, jar, haste, drift })
    }
  }

  found
}

// Where a grain is, if it's in the air. It falls to the spout, and then follows its jar's stream.
pub fn Pour.position(self, frame: Frame, grain: Grain) -> Point? {
  lands_at =
    flight_seconds + sweep_seconds * (F64(grain.row) - 7.0 * grain.drift) / F64(frame.row_count())
  flown = 1.0 - (lands_at - @seconds) / (flight_seconds * (1.0 - 0.45 * grain.haste))
  if not (0.0 < flown < 1.0) { return none }

  start = Point { x: frame.x(grain.time), y: frame.y(grain.row) }
  spout = frame.spout().beside(6.0 * (grain.haste - 0.5))
  mouth = frame.mouth_of(grain.jar).beside(0.4 * frame.jar_width() * (grain.haste - 0.5))
  if flown < 0.6 { return start.toward(spout, (flown / 0.6).powi(2)) }
  if flown < 0.88 { return spout.toward(mouth, (flown - 0.6) / 0.28) }
  mouth.toward(Point { x: mouth.x, y: frame.height - 4.0 }, (flown - 0.88) / 0.12)
}
