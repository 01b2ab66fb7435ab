import tzdata
import ./cities
import ./clocks { UtcOffset }
import ./samples { year }

// The sine of the sun's altitude, some minutes after 1970 began in UTC. These are Meeus's longer
// formulas. They go by the stars' time where a Track goes by the sun's, and share no code with it.
fn true_height(latitude: F64, longitude: F64, utc_minutes: F64) -> F64 {
  days = utc_minutes / 1440.0 + 2_440_587.5 - 2_451_545.0
  centuries = days / 36_525.0
  anomaly = (357.52911 + 35_999.05029 * centuries).to_radians()
  center = (1.914602 - 0.004817 * centuries) * anomaly.sin()
    + 0.019993 * (2.0 * anomaly).sin()
    + 0.000289 * (3.0 * anomaly).sin()
  apparent = (280.46646 + 36_000.76983 * centuries + center - 0.00569).to_radians()
  tilt = (23.439291 - 0.0130042 * centuries).to_radians()
  sidereal = (280.46061837 + 360.98564736629 * days + longitude).to_radians()
  north = latitude.to_radians()
  overhead = apparent.cos() * sidereal.cos() + apparent.sin() * tilt.cos() * sidereal.sin()
  north.sin() * tilt.sin() * apparent.sin() + north.cos() * overhead
}

// At the horizon, this is a hundredth of a degree.
const tolerance = (0.01).to_radians()
const edge = (-0.833).to_radians().sin()

type ThisCentury = Int where 2000 <= it <= 2100

// This is prime, so the samples fall at all times of day.
const minutes_apart = 5003

test "the sun is where Meeus puts it, anywhere on Earth and on any clock" (
  latitude: Latitude,
  longitude: Longitude,
  utc_offset: UtcOffset,
  number: ThisCentury,
) {
  calendar = Calendar { year: number }
  track = Track(latitude, longitude, calendar, utc_offset)
  start = calendar.new_year().day_number() * 1440 - utc_offset
  for minute in 0..calendar.minute_count() by minutes_apart {
    expected = true_height(latitude, longitude, F64(start + minute) + 0.5)
    expect track.height(minute).is_near(expected, tolerance)
    expect track.is_up(minute) == (expected > edge) or expected.is_near(edge, tolerance)
  }
}

test "every city's sun is right, counting from its New Year in the tz database" {
  var wrong = Set<Text>()
  for city in cities.all {
    zone = tzdata.load(city.zone) else panic("no such zone")
    midnight = year.new_year().start_of_day()
    start = midnight.ms() / 60_000 - zone.offset_at(midnight).seconds / 60
    track = city.place.track(year)
    for minute in 0..year.minute_count() by minutes_apart {
      expected = true_height(city.place.latitude, city.place.longitude, F64(start + minute) + 0.5)
      if not track.height(minute).is_near(expected, tolerance) { wrong.add(city.name) }
    }
  }

  expect wrong == Set<Text>()
}
