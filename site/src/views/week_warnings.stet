// Warns of hours that don't come out as they were probably meant to, in either week.
import ../rules/plan { Side }
import ../state
import ../words

pub view WeekWarnings() {
  <WarningsFor side={:here}/>
  if state.has_two_weeks { <WarningsFor side={:there}/> }
}

view WarningsFor(side: Side) {
  (schedule, place) = (state.plan.week(side).schedule, words.in_place(state.plan, side))
  (empty, clashing) = (schedule.empty_workdays(), schedule.clashing_days())
  unbroken = schedule.days_missing_break()

  if not empty.is_empty() {
    <p class="alert warning" role="status">
      "Work{place} on {words.weekday_list(empty)} begins and ends at the same time, so it counts as no work. "
      "To enter a 24-hour shift, end it a minute earlier."
    </p>
  }
  if not clashing.is_empty() {
    <p class="alert warning" role="status">
      "Work or travel{place} on {words.weekday_list(clashing)} overlaps sleep. Those minutes count as sleep."
    </p>
  }
  if not unbroken.is_empty() {
    <p class="alert warning" role="status">
      "Work{place} on {words.weekday_list(unbroken)} gets no break. "
      "A break has to begin after work begins, and end before it ends."
    </p>
  }
}
