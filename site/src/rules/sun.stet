// Where the sun is, by the Astronomical Almanac's low-precision formulas. The horizon is flat and
// the sky is clear.
import ./calendar { Calendar, minutes_per_day }

// These are in degrees, with north and east positive.
pub type Latitude = F64 where -90.0 <= it <= 90.0
pub type Longitude = F64 where -180.0 <= it <= 180.0

// The air bends light, so the sun's top edge shows while its middle is still 0.833° down.
pub const horizon = (-0.833).to_radians().sin()

// The formulas count days from noon UTC on 1 January 2000, which is this many after 1970 began.
const epoch = 10_957.5

// As the Earth turns, the sun's height rises and falls by `swing` around `middle`. `lead` is how
// far the sun is ahead of a steady clock, in degrees. All three drift slowly through the year.
data Arc { middle: F64, swing: F64, lead: F64 }

// The sun's path over one place for one year, as an arc for the start of each day and one more.
pub type Track { arcs: List<Arc>, first_angle: F64 }

// `utc_offset` is that of the midnight at which the year begins.
pub fn Track.new(
  latitude: Latitude,
  longitude: Longitude,
  calendar: Calendar,
  utc_offset: Int,
) -> Track {
  days_ahead = F64(utc_offset) / F64(minutes_per_day)
  start = F64(calendar.new_year().day_number()) - days_ahead - epoch
  Track {
    arcs: List.filled_by(calendar.day_count() + 1, day => arc_at(latitude, start + F64(day))),
    first_angle: longitude - 360.0 * days_ahead - 180.0,
  }
}

fn arc_at(latitude: Latitude, days: F64) -> Arc {
  mean_longitude = (280.460 + 0.9856474 * days).floor_mod(360.0)
  anomaly = (357.528 + 0.9856003 * days).floor_mod(360.0).to_radians()
  along_orbit =
    (mean_longitude + 1.915 * anomaly.sin() + 0.020 * (2.0 * anomaly).sin()).to_radians()
  tilt = (23.439 - 0.0000004 * days).to_radians()
  declination = (tilt.sin() * along_orbit.sin()).asin()
  ascension = (tilt.cos() * along_orbit.sin()).atan2(along_orbit.cos()).to_degrees()
  Arc {
    middle: latitude.to_radians().sin() * declination.sin(),
    swing: latitude.to_radians().cos() * declination.cos(),
    lead: (mean_longitude - ascension + 180.0).floor_mod(360.0) - 180.0,
  }
}

// The sine of the sun's altitude, halfway through a minute of the year. Each day's arc blends into
// the next, since a step at midnight could pass for a sunrise near a pole.
pub fn Track.height(self, minute: Int) -> F64 {
  today = @arcs[minute / minutes_per_day]
  tomorrow = @arcs[minute / minutes_per_day + 1]
  part = (F64(minute % minutes_per_day) + 0.5) / F64(minutes_per_day)
  angle = @first_angle + 360.0 * part + blend(today.lead, tomorrow.lead, part)
  swing = blend(today.swing, tomorrow.swing, part)
  blend(today.middle, tomorrow.middle, part) + swing * angle.to_radians().cos()
}

pub fn Track.is_up(self, minute: Int) -> Bool { @height(minute) > horizon }

fn blend(from: F64, to: F64, part: F64) -> F64 { from + (to - from) * part }
