import ../rules/samples { office, year }
import ../rules/schedule { Schedule }

const from_july = Frame { width: 500.0, height: 600.0, calendar: year, first_month: 7 }

test "a working week is one slat" {
  // 1 July 2027 is a Thursday.
  expect covering(from_july, office, :busy)[..2] == [
    Slat { from: 540, to: 1020, top: 0, bottom: 2 },
    Slat { from: 540, to: 1020, top: 4, bottom: 9 },
  ]
}

type Row = Int where 0 <= it < 365

test "slats cover each minute of their activity once, and no other" (
  schedule: Schedule,
  activity: Activity,
  row: Row,
) {
  slats = covering(from_july, schedule.routine(), activity).filter(it => it.top <= row < it.bottom)
  activities = schedule.routine().activities()
  midnight = year.weekday((row + 181) % 365) * 1440
  for time in 0..1440 {
    expect slats.count(it => it.from <= time < it.to)
      == if activities[midnight + time] == activity { 1 } else { 0 }
  }
}
