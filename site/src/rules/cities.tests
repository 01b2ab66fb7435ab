import tzdata
import ./calendar { Calendar }

test "every city's clocks agree with the tz database, at each change and on each day" {
  // The page shows the current year. In these, a change falls on each date that it can.
  year = Calendar { year: each(2027..=2037) }
  var wrong = Set<Text>()
  for city in all {
    zone = tzdata.load(city.zone) else panic("no such zone")
    clock = city.place.clocks.in_year(year)
    changes: List<Int> = [clock.from - 1, clock.from, clock.to - 1, clock.to]
    for minute in changes + List.filled_by(365, day => day * 1440) {
      moment = year.new_year().start_of_day() + 1m * (minute - clock.utc_offset)
      offset = clock.utc_offset + clock.reading(minute) - minute
      if zone.offset_at(moment).seconds != offset * 60 { wrong.add(city.name) }
    }
  }

  expect wrong == Set<Text>()
}

// These are from the tz database's zone.tab. Longyearbyen is left out, since that only gives it to
// a whole degree.
const zone_cities: Str = embed "zone_cities.csv"

test "a city that has a zone named after it is where the tz database puts it" {
  for line in zone_cities.lines()[1..] {
    [name, latitude, longitude] = line.split(',').list() else panic("a line can't be read")
    place = named(name).place
    expect place.latitude.is_near(latitude.to_float() else panic("no latitude"), 0.15)
    expect place.longitude.is_near(longitude.to_float() else panic("no longitude"), 0.15)
  }
}

test "every city is known by its coordinates, which suit its clocks" {
  for city in all {
    expect at(city.place) == city and named(city.name) == city
    expect city.place.hours_off_sun() < 2.5
    changes = city.place.clocks.changes
    expect changes == :unchanging
      or city.place.is_southern() == (changes is :australia | :new_zealand)
  }
}

fn found(words: Str) -> List<Text> { search(words).map(city => city.name) }

test "a search ignores case and accents, and also looks at the country" {
  expect found(" TROMSO") == ["Tromsø"]
  expect found("finland") == ["Rovaniemi", "Oulu", "Helsinki"]
  expect found("rom") == ["Rome", "Tromsø", "Bucharest"]
  expect found("Atlantis").is_empty()
}
