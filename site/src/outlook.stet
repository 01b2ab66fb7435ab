import ./rules/advice { Advice }
import ./rules/calendar { Calendar, Month }
import ./rules/plan { Plan, Side }
import ./rules/routine { Routine }
import ./rules/tally { Ledger }
import ./words

// What a year in one of the two places would be like. Each value is only worked out again when
// something that it reads has changed.
pub helper outlook(plan: Plan, of_side: Side, calendar: Calendar, usual: Routine, tried: Int) {
  pub live side = of_side
  pub live place = plan.place(of_side)
  pub live name = words.place_name(@place)
  pub live week = plan.week(of_side)
  pub live shift = tried
  pub live routine = usual.shifted(tried)
  pub live almanac = @place.almanac(calendar)
  pub live daylight = @almanac.daylight()
  pub live usual_ledger = Ledger(@almanac, usual)

  pub live ledger: Ledger = if tried == 0 { @usual_ledger } else { Ledger(@almanac, @routine) }

  live sunless_next_year = @place.days_before_free_sun(calendar.next(), @routine)
  pub live sunless_run = @ledger.longest_sunless_run(@sunless_next_year)

  live limits = @week.limits
  live period = plan.goal.period(calendar, @place)
  pub live period_name = words.period(calendar, @period)
  pub live advice = Advice(@almanac, usual, @limits, @period)

  // A year is drawn from summer to summer, which puts its winter at the waist of the hourglass.
  pub live first_month: Month = if @place.is_southern() { 1 } else { 7 }
}
