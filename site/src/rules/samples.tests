// The year, the places and the routine that the rules' tests share.
import ./calendar { Calendar }
import ./clocks { Changes, Clocks }
import ./place { Place }
import ./routine { Block, Routine }

pub const year = Calendar { year: 2027 }

pub const london = place_at(51.51, -0.13, 0, :europe)
pub const reykjavik = place_at(64.15, -21.94, 0, :unchanging)
pub const tromso = place_at(69.65, 18.96, 1, :europe)
pub const sydney = place_at(-33.87, 151.21, 10, :australia)

// These clocks go back from 00:30 on 31 October to 23:30 on the 30th, and the sun sets for the
// winter before that second midnight. No real zone does this, but a link can ask for it.
pub const split_day = Place {
  latitude: 76.8,
  longitude: 164.5,
  clocks: Clocks { standard_offset: -90, changes: :europe },
}

pub fn place_at(latitude: F64, longitude: F64, hours_ahead: Int, changes: Changes) -> Place {
  Place { latitude, longitude, clocks: Clocks { standard_offset: hours_ahead * 60, changes } }
}

pub fn day_of(month: Int, day: Int) -> Int { year.month(month).first + day - 1 }

// Asleep from 23:00 to 07:00 each night, and at work from 09:00 to 17:00 on Monday to Friday.
pub const office = Routine {
  sleep: List.filled_by(7, day => Block.at(day * 1440 - 60, 480)),
  work: List.filled_by(5, day => Block.at(day * 1440 + 540, 480)),
}
