import ../rules/samples { office, tromso, year }

test "jars fill in turn, and come to rest even if their levels change on the way" {
  var pour = Pour.starting([0.5; 12])
  for _ in 0..150 { pour.advance([0.5; 12], 0.016) }
  expect pour.level(0) == 0.5 and pour.level(11) == 0.0
  for _ in 0..150 { pour.advance([0.25; 12], 0.016) }
  expect pour == Pour.finished([0.25; 12]) and pour.level(11) == 0.25
}

test "no grain falls from the polar night" {
  from_july = Frame { width: 500.0, height: 600.0, calendar: year, first_month: 7 }
  months =
    grains(from_july, tromso.almanac(year), office).map(grain => from_july.month_in(grain.jar))
  expect months.has(11) and not months.has(12)
}

test "no grain falls from behind a shutter" {
  from_july = Frame { width: 500.0, height: 600.0, calendar: year, first_month: 7 }
  for grain in grains(from_july, tromso.almanac(year), office) {
    expect 7 * 60 <= grain.time < 23 * 60
    expect year.weekday(from_july.day_in(grain.row)) >= 5 or not (9 * 60 <= grain.time < 17 * 60)
  }
}
