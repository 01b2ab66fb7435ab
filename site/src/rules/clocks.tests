const year = Calendar { year: 2027 }

fn shown(reading: Int) -> Text {
  time = reading % 1440
  "{year.date(reading / 1440)} {(time / 60).zero_pad(2)}:{(time % 60).zero_pad(2)}"
}

// Each time that the clock does anything but tick on by a minute.
fn jumps(clocks: Clocks) -> List<Text> {
  clock = clocks.in_year(year)
  var found = List<Text>()
  for minute in 1..clock.minute_count {
    (before, after) = (clock.reading(minute - 1), clock.reading(minute))
    if after != before + 1 { found.push("{shown(before)} to {shown(after)}") }
  }

  found
}

test "Europe changes at one moment, whatever the local time" {
  expect jumps(Clocks { standard_offset: 60, changes: :europe })
    == ["2027-03-28 01:59 to 2027-03-28 03:00", "2027-10-31 02:59 to 2027-10-31 02:00"]
  expect jumps(Clocks { standard_offset: -120, changes: :europe })
    == ["2027-03-27 22:59 to 2027-03-28 00:00", "2027-10-30 23:59 to 2027-10-30 23:00"]
}

test "North America changes at two in the morning" {
  expect jumps(Clocks { standard_offset: -300, changes: :north_america })
    == ["2027-03-14 01:59 to 2027-03-14 03:00", "2027-11-07 01:59 to 2027-11-07 01:00"]
}

test "a southern year begins in summer time, and goes back first" {
  sydney = Clocks { standard_offset: 600, changes: :australia }
  expect sydney.in_year(year).utc_offset == 660
  expect jumps(sydney)
    == ["2027-04-04 02:59 to 2027-04-04 02:00", "2027-10-03 01:59 to 2027-10-03 03:00"]
}

test "summer time all year is an hour ahead, and never jumps" {
  clocks = Clocks { standard_offset: 60, changes: :always_summer }
  expect clocks.in_year(year).utc_offset == 120 and jumps(clocks).is_empty()
}

test "one's own dates take effect at 02:00 standard time, in either order" {
  (first, last) = (Anniversary { month: 1, day: 1 }, Anniversary { month: 12, day: 31 })
  northern = Clocks { standard_offset: -180, changes: :own_dates, forward_on: first, back_on: last }
  expect jumps(northern)
    == ["2027-01-01 01:59 to 2027-01-01 03:00", "2027-12-31 02:59 to 2027-12-31 02:00"]
  expect jumps(Clocks { ..northern, forward_on: last, back_on: first })
    == ["2027-01-01 02:59 to 2027-01-01 02:00", "2027-12-31 01:59 to 2027-12-31 03:00"]
}

test "two changes on one day cancel out" {
  forward_on = Anniversary { month: 2, day: 28 }
  back_on = Anniversary { month: 2, day: each(28, 31) }
  clocks = Clocks { standard_offset: 0, changes: :own_dates, forward_on, back_on }
  expect clocks.in_year(year).utc_offset == 0 and jumps(clocks).is_empty()
}

test "any clock runs from the year's first reading to its last" (
  clocks: Clocks,
  calendar: Calendar,
) {
  clock = clocks.in_year(calendar)
  last = calendar.minute_count() - 1
  expect clock.reading(0) == 0 and clock.reading(last) == last
}
