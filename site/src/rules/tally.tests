import ./calendar { Calendar }
import ./place { Place }
import ./routine { Block }
import ./samples { day_of, london, office, place_at, sydney, tromso, year }

test "2027 has 365 nights and 261 workdays" {
  ledger = Ledger(each(london, tromso, sydney).almanac(year), office)
  expect ledger.year.asleep == 365 * 480 and ledger.year.busy == 261 * 480
  for spent in Spent.all {
    expect ledger.months.sum(month => month.minutes(spent)) == ledger.year.minutes(spent)
    expect ledger.days.sum(day => day.minutes(spent)) == ledger.year.minutes(spent)
  }
}

test "the clocks take an hour's sleep in spring, and give it back in autumn" {
  days = Ledger(london.almanac(year), office).days
  (spring, autumn) = (days[day_of(3, 28)], days[day_of(10, 31)])
  expect spring.total() == 23 * 60 and spring.asleep == 7 * 60
  expect autumn.total() == 25 * 60 and autumn.asleep == 9 * 60
}

test "a midwinter workday in London has sun from 08:04 until work begins" {
  tuesday = Ledger(london.almanac(year), office).days[day_of(12, 21)]
  expect tuesday == Tally { asleep: 480, busy: 480, sunny: 56, dark: 424 }
}

test "in Tromsø all of June's free time is sunny, and none of December's" {
  months = Ledger(tromso.almanac(year), office).months
  expect months[5] == Tally { asleep: 30 * 480, busy: 22 * 480, sunny: 38 * 480, dark: 0 }
  expect months[11] == Tally { asleep: 31 * 480, busy: 23 * 480, sunny: 0, dark: 39 * 480 }
}

fn longest_run(place: Place, calendar: Calendar, routine: Routine) -> Int {
  days_after = place.days_before_free_sun(calendar.next(), routine)
  Ledger(place.almanac(calendar), routine).longest_sunless_run(days_after)
}

test "a run of sunless days carries on across New Year" {
  idle = Routine { sleep: [], work: [] }
  expect Ledger(tromso.almanac(year), idle).sunless_days() == 48
  expect longest_run(tromso, year, idle) == 48
}

test "a day with one minute of free sun isn't sunless" {
  // This is awake from 12:00 to 12:01 on each of 52 Mondays.
  routine = Routine { sleep: [Block.at(721, 10_079)], work: [] }
  expect Ledger(london.almanac(year), routine).sunless_days() == 365 - 52
  expect longest_run(london, year, routine) == 6
}

test "someone who never wakes has one sunless year, and no more" {
  routine = Routine { sleep: [Block.at(0, 10_080)], work: [] }
  expect longest_run(london, year, routine) == 365
}

test "a leap year is about half daylight, even at a pole or on a clock that's far from the sun" {
  almanac = each(
    place_at(90.0, -180.0, 14, :europe),
    place_at(-90.0, 180.0, -12, :new_zealand),
    place_at(0.0, 0.0, -12, :europe),
    place_at(66.56, 0.0, 14, :always_summer),
  ).almanac(Calendar { year: 2028 })
  ledger = Ledger(almanac, Routine { sleep: [], work: [] })
  expect ledger.months[1].total() == 29 * 1440 and ledger.year.sunny == almanac.daylight()
  expect 49 <= 100 * ledger.year.sunny / (366 * 1440) <= 53
}

test "someone who sees the sun once a week goes six days without it, in any year" {
  (calendar, weekday) = (Calendar { year: each(2027, 2028, 2029) }, each(0..7))
  up_at_noon = Routine { sleep: [Block.at(weekday * 1440 + 721, 10_079)], work: [] }
  expect longest_run(london, calendar, up_at_noon) == 6
}
