// Cuts a routine into the rectangles that cover an hourglass.
import ../rules/calendar { minutes_per_day }
import ../rules/routine { Activity, Routine }
import ./frame { Frame }

// The times `from..to`, on the rows `top..bottom`.
pub data Slat { from: Int, to: Int, top: Int, bottom: Int }

// Days in a row that have the same hours share a slat, so a working week is one slat, and a
// weekend is the gap below it.
pub fn covering(frame: Frame, routine: Routine, activity: Activity) -> List<Slat> {
  activities = routine.activities()
  by_weekday = List.filled_by(7, day => {
    runs_of(activities[day * minutes_per_day..(day + 1) * minutes_per_day], activity)
  })

  by_row =
    List.filled_by(frame.row_count(), row => by_weekday[frame.calendar.weekday(frame.day_in(row))])
  var slats = List<Slat>(), top = 0
  for row, runs in by_row {
    if by_row.get(row + 1) == runs { continue }
    for (from, to) in runs { slats.push(Slat { from, to, top, bottom: row + 1 }) }
    top = row + 1
  }

  slats
}

fn runs_of(day: [Activity], activity: Activity) -> List<(Int, Int)> {
  var runs = List<(Int, Int)>(), from = 0
  for time, doing in day {
    if doing != activity {
      from = time + 1
    } else if day.get(time + 1) != activity {
      runs.push((from, time + 1))
    }
  }

  runs
}
