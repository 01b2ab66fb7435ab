// All that someone has told the page. Everything that it shows is worked out from this.
import json { Json }
import ./advice { Limits }
import ./calendar { Calendar, Period }
import ./cities
import ./place { Place }
import ./schedule { Schedule }

pub table Side | label: Str {
  here         | "Living in"
  there        | "Moving to"
}

// The part of the year in which a shift should free the most sun.
pub type Goal = whole_year | winter

pub fn Goal.period(self, calendar: Calendar, place: Place) -> Period {
  spec winter_months = if place.latitude < 0.0 { [5, 6, 7] } else { [11, 12, 1] }
  claim every day in 0..calendar.day_count() {
    result.has(day)
      == (self == :whole_year or any month in winter_months { calendar.month(month).has(day) })
  }

  match self {
    :whole_year => calendar.whole_year()
    :winter => if place.is_southern() { calendar.months(5, 7) } else { calendar.months(11, 1) }
  }
}

pub data Plan is Json { here: Place, there: Place, schedule: Schedule, limits: Limits, goal: Goal }

pub fn Plan.example() -> Plan {
  Plan {
    here: cities.named("Lisbon").place,
    there: cities.named("Tromsø").place,
    schedule: Schedule.nine_to_five(),
    limits: Limits { earlier: 120, later: 120 },
    goal: :whole_year,
  }
}

pub fn Plan.place(self, side: Side) -> edit Place {
  if side == :here { @here } else { @there }
}
