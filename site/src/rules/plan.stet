// All that someone has told the page. Everything that it shows is worked out from this.
import json { Json }
import ./advice { Limits }
import ./calendar { Calendar, Period }
import ./cities
import ./place { Place }
import ./schedule { Schedule }

pub table Side | label: Str {
  here         | "Living in"
  there        | "Moving to"
}

// The part of the year in which a shift should free the most sun.
pub type Goal = whole_year | winter

pub fn Goal.period(self, calendar: Calendar, place: Place) -> Period {
  match self {
    :whole_year => calendar.whole_year()
    :winter => if place.is_southern() { calendar.months(5, 7) } else { calendar.months(11, 1) }
  }
}

pub data Plan is Json { here: Place, there: Place, schedule: Schedule, limits: Limits, goal: Goal }

pub fn Plan.example() -> Plan {
  Plan {
    here: cities.named("Lisbon").place,
    there: cities.named("Tromsø").place,
    schedule: Schedule.nine_to_five(),
    limits: Limits { earlier: 120, later: 120 },
    goal: :whole_year,
  }
}

pub fn Plan.place(self, side: Side) -> edit Place {
  if side == :here { @here } else { @there }
}
