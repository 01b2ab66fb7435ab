import time

test "each day's month and weekday are those of its date" {
  calendar = Calendar { year: each(2000, 2027, 2028, 2100) }
  for day in 0..calendar.day_count() {
    date = calendar.date(day)
    expect date.year == calendar.year
    expect calendar.month(date.month).has(day)
    expect calendar.weekday(day) == time.days_between(date.monday(), date)
  }

  expect calendar.date(calendar.day_count()).year == calendar.year + 1
}

test "a month's first and last Sundays can be its first and last days" {
  calendar = Calendar { year: 2027 }
  expect "{calendar.date(calendar.first_sunday(3))}" == "2027-03-07"
  expect "{calendar.date(calendar.first_sunday(8))}" == "2027-08-01"
  expect "{calendar.date(calendar.last_sunday(7))}" == "2027-07-25"
  expect "{calendar.date(calendar.last_sunday(10))}" == "2027-10-31"
}

test "a winter wraps round New Year" {
  winter = Calendar { year: 2027 }.months(11, 1)
  expect [0, 30, 31, 303, 304, 364].filter(day => winter.has(day)) == [0, 30, 304, 364]
}
