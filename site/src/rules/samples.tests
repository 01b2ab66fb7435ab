// The year, the places and the routine that the rules' tests share.
import ./calendar { Calendar }
import ./clocks { Changes, Clocks }
import ./place { Place }
import ./routine { Block, Routine }

pub const year = Calendar { year: 2027 }

pub const london = place_at(51.51, -0.13, 0, :europe)
pub const reykjavik = place_at(64.15, -21.94, 0, :unchanging)
pub const tromso = place_at(69.65, 18.96, 1, :europe)
pub const sydney = place_at(-33.87, 151.21, 10, :australia)

// These clocks go back from 00:30 on 31 October to 23:30 on the 30th, and the sun sets for the
// winter before that second midnight. No real zone does this, but a link can ask for it.
pub const split_day = Place {
  latitude: 76.8,
  longitude: 164.5,
  clocks: Clocks { standard_offset: -90, changes: :europe },
}

pub fn place_at(latitude: F64, longitude: F64, hours_ahead: Int, changes: Changes) -> Place {
  Place { latitude, longitude, clocks: Clocks { standard_offset: hours_ahead * 60, changes } }
}

pub fn day_of(month: Int, day: Int) -> Int { year.month(month).first + day - 1 }

// Asleep from 23:00 to 07:00 each night, and at work from 09:00 to 17:00 on Monday to Friday.
pub const office = Routine {
  sleep: List.filled_by(7, day => Block.at(day * 1440 - 60, 480)),
  work: List.filled_by(5, day => Block.at(day * 1440 + 540, 480)),
}

// The example, as it was saved and linked to before there were breaks or a second week.
pub const old_example = `{"here":{"latitude":38.72,"longitude":-9.14,"clocks":{"standard_offset":0,"changes":"europe","forward_on":{"month":3,"day":28},"back_on":{"month":10,"day":31}}},"there":{"latitude":69.65,"longitude":18.96,"clocks":{"standard_offset":60,"changes":"europe","forward_on":{"month":3,"day":28},"back_on":{"month":10,"day":31}}},"schedule":{"work":{"from":540,"to":1020},"commute":30,"workday_sleep":{"from":1380,"to":420},"day_off_sleep":{"from":0,"to":510},"days":[{"is_workday":true},{"is_workday":true},{"is_workday":true},{"is_workday":true},{"is_workday":true},{"is_workday":false},{"is_workday":false}]},"limits":{"earlier":120,"later":120},"goal":"whole_year"}`
