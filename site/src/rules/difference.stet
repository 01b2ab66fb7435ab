// How much free sun a move gains, in whole hours, and how much of that comes from the place.
import ./almanac { Almanac }
import ./meter { Meter, true_count }
import ./routine { Routine }

pub fn whole_hours(minutes: Int) -> Int { (minutes + 30) / 60 }

// This subtracts rounded hours, so that it agrees with the totals that are shown.
pub fn hours_gained(here: Int, there: Int) -> Int { whole_hours(there) - whole_hours(here) }

// A part that's negative is a cost.
pub data Split { place: Int, week: Int }

spec fn true_hours(almanac: Almanac, routine: Routine) -> Int {
  (true_count(almanac, routine, almanac.calendar.whole_year(), :sunny) + 30) / 60
}

pub fn Split.new(here: Almanac, present: Routine, there: Almanac, new: Routine) -> Split {
  claim result.place == true_hours(there, present) - true_hours(here, present)
  claim result.place + result.week == true_hours(there, new) - true_hours(here, present)

  // Neither gets the credit or the blame if it hasn't changed.
  claim if identical(new, present) { result.week == 0 }
  claim if identical(there, here) { result.place == 0 }

  same_week_there = free_sun(there, present)
  Split {
    place: hours_gained(free_sun(here, present), same_week_there),
    week: hours_gained(same_week_there, free_sun(there, new)),
  }
}

fn free_sun(almanac: Almanac, routine: Routine) -> Int {
  Meter(routine, :sunny).count(almanac, almanac.calendar.whole_year())
}
