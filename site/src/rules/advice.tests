import ./routine { Block }
import ./samples { day_of, london, office, tromso, year }

const anything = Limits { earlier: 240, later: 240 }

fn best_shift(advice: Advice) -> (Int, Int)? { advice.best.map(best => (best.shift, best.gain)) }

test "on a midwinter Tuesday in London, each minute later is a minute more of sun" {
  later = each(15, 90, 240)
  advice = Advice(
    london.almanac(year),
    office,
    Limits { earlier: 240, later },
    Period.only(day_of(12, 21)),
  )
  expect best_shift(advice) == some((later, later))
}

test "a shift into sleep is refused, though it would gain more" {
  // Work has to end before the sunset at 15:53 to free any sun, and can't begin before 07:00.
  early = office.shifted(-60)
  advice = Advice(
    london.almanac(year),
    early,
    Limits { earlier: 240, later: 0 },
    Period.only(day_of(12, 21)),
  )
  expect best_shift(advice) == some((-60, 53))
  expect advice.candidates[0] == Candidate { shift: -240, standing: :overlaps_sleep, gain: 233 }
}

test "in the polar night or the midnight sun, the advice is to stay put" {
  advice = Advice(tromso.almanac(year), office, anything, year.month(each(6, 12)))
  expect best_shift(advice) == some((0, 0))
}

test "hours that already overlap sleep are moved clear of it" {
  advice = Advice(tromso.almanac(year), office.shifted(-160), anything, year.month(12))
  expect best_shift(advice) == some((45, 0))
}

test "there's no advice for work that's longer than the waking day" {
  overworked = Routine { ..office, work: [Block.at(420, 16 * 60 + 1)] }
  expect Advice(london.almanac(year), overworked, anything, year.whole_year()).best is none
  expect nearest_possible(overworked, anything, 60) == 0
}

test "a shift that's asked for stops at sleep and at the limits" {
  limits = Limits { earlier: 180, later: 60 }
  expect [-240, -8, 7, 38, 240].map(wanted => nearest_possible(office, limits, wanted))
    == [-120, -15, 0, 45, 60]
}

test "of two shifts that gain the same and move as far, the earlier is suggested" {
  // Tromsø's sun is up for less than an hour on 15 January, at about noon. Work from 11:25 to
  // 12:25 hides all of it, and has to move a whole hour, either way, to hide none.
  lunch = Routine { sleep: [], work: [Block.at(4 * 1440 + 11 * 60 + 25, 60)] }
  advice = Advice(tromso.almanac(year), lunch, anything, Period.only(day_of(1, 15)))
  (earlier, later) = (advice.candidates[12], advice.candidates[20])
  expect (earlier.shift, later.shift) == (-60, 60) and earlier.gain == later.gain > 0
  expect advice.best == earlier
}

test "a shift that's asked for in the middle of a nap goes to its nearer side, or else before it" {
  napper = Routine { sleep: [Block.at(720, 30)], work: [Block.at(660, 30)] }
  expect [59, 60, 61].map(wanted => nearest_possible(napper, anything, wanted)) == [30, 30, 90]
}

test "each shift is marked as possible, past the limits, or overlapping sleep" {
  limits = Limits { earlier: 60, later: 30 }
  candidates = Advice(london.almanac(year), office, limits, Period.only(0)).candidates
  (kind, first, last) = each(
    (Standing.overlaps_sleep, -240, -135),
    (Standing.past_limits, -120, -75),
    (Standing.possible, -60, 30),
    (Standing.past_limits, 45, 240),
  )
  expect candidates.filter(it => first <= it.shift <= last).all(it => it.standing == kind)
}
