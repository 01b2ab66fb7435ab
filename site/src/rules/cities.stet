// The places that can be picked by name. cities.csv is read when the page is built.
import text_search
import ./clocks { Changes, Clocks }
import ./place { Place }

// `zone` is the city's name in the tz database, which a test compares its clocks with.
pub data City { name: Text, country: Text, place: Place, zone: Text }

const listing: Str = embed "cities.csv"

pub const all: List<City> =
  listing.lines()[1..].map(line => read_city(line) else panic("a city can't be read"))

fn read_city(line: Str) -> City? {
  [name, country, latitude, longitude, offset, changes, zone] =
    line.split(',').list() else return none
  clocks = Clocks { standard_offset: try offset.to_int(), changes: try Changes.from_name(changes) }
  place = Place { latitude: try latitude.to_float(), longitude: try longitude.to_float(), clocks }
  City { name, country, place, zone }
}

pub fn named(name: Str) -> City {
  all.first_where(city => city.name == name) else panic("no such city")
}

// A city is still itself if its clocks have been changed.
pub fn at(place: Place) -> City? {
  all.first_where(
    city => city.place.latitude == place.latitude and city.place.longitude == place.longitude
  )
}

// Names that begin with the words come first, and then those that have them anywhere, or in their
// country. Each group runs from north to south.
pub fn search(words: Str) -> List<City> {
  wanted = text_search.fold(words.trim())
  all
    .filter(city => text_search.fold("{city.name}, {city.country}").contains(wanted))
    .sorted_by(city => (not text_search.fold(city.name).starts_with(wanted), -city.place.latitude))
}
