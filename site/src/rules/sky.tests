import ./samples { day_of, london, place_at, reykjavik, split_day, sydney, tromso, year }

// The expected times are from NOAA's longer formulas. Those can round to the next minute.
fn crosses_at(almanac: Almanac, day: Int, expected: [(Str, Int, Int)]) -> Bool {
  crossings = crossings_on(almanac, day)
  if crossings.size != expected.size { return false }
  for i, crossing in crossings {
    (kind, hour, minute) = expected[i]
    error = almanac.time_at(crossing.minute) - (hour * 60 + minute)
    if crossing.is_sunrise != (kind == "rise") or error.abs() > 1 { return false }
  }

  true
}

fn skies(almanac: Almanac) -> List<Sky> { List.filled_by(365, day => on_day(almanac, day)) }

test "London's sunrise is an hour later on the day that the clocks go forward" {
  almanac = london.almanac(year)
  expect crosses_at(almanac, day_of(3, 27), [("rise", 5, 48), ("set", 18, 25)])
  expect crosses_at(almanac, day_of(3, 28), [("rise", 6, 46), ("set", 19, 27)])
  expect crosses_at(almanac, day_of(6, 21), [("rise", 4, 43), ("set", 21, 22)])
  expect crosses_at(almanac, day_of(12, 21), [("rise", 8, 4), ("set", 15, 53)])
}

test "Sydney's long days are in December" {
  almanac = sydney.almanac(year)
  expect crosses_at(almanac, day_of(6, 21), [("rise", 7, 0), ("set", 16, 54)])
  expect crosses_at(almanac, day_of(12, 21), [("rise", 5, 41), ("set", 20, 5)])
}

test "New York is behind UTC, and its sunrises follow its own clocks" {
  almanac = place_at(40.71, -74.01, -5, :north_america).almanac(year)
  expect crosses_at(almanac, day_of(3, 13), [("rise", 6, 11), ("set", 18, 0)])
  expect crosses_at(almanac, day_of(3, 14), [("rise", 7, 10), ("set", 19, 2)])
  expect crosses_at(almanac, day_of(6, 21), [("rise", 5, 25), ("set", 20, 31)])
  expect crosses_at(almanac, day_of(11, 7), [("rise", 6, 33), ("set", 16, 46)])
}

test "at midsummer in Reykjavík, the sun sets before it rises" {
  expect crosses_at(reykjavik.almanac(year), day_of(6, 21), [("set", 0, 4), ("rise", 2, 55)])
}

test "Tromsø has no sunrise from 28 November to 14 January, or at midsummer" {
  days = skies(tromso.almanac(year))
  for day, sky in days {
    expect (sky is :polar_night) == (day >= day_of(11, 28) or day <= day_of(1, 14))
  }

  expect days[day_of(6, 21)] is :polar_day
}

test "a pole has one sunrise and one sunset in a year" {
  latitude = each(90.0, -90.0)
  days = skies(place_at(latitude, 0.0, 0, :europe).almanac(year))
  expect days.sum(sky => if sky is :changing(crossings) { crossings.size } else { 0 }) == 2
  expect days[0] == if latitude > 0.0 { Sky.polar_night } else { Sky.polar_day }
}

test "a day that the clocks split in two isn't a polar night if its first part was light" {
  almanac = split_day.almanac(year)
  expect crossings_on(almanac, day_of(10, 30)).last()?.is_sunrise == false
  expect on_day(almanac, day_of(10, 31)) == :changing([])
  expect on_day(almanac, day_of(11, 1)) == :polar_night
}
