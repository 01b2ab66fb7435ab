import ./rules/advice { furthest }
import ./rules/plan { Week }

// The shift that's being tried on one week. It leaves the plan's own hours as they are.
pub helper trial(week: Week, is_visiting: Bool, has_two_weeks: Bool) {
  var tried = 0

  pub live usual = week.schedule.routine()
  live is_possible = advice.standing(@usual, week.limits, @tried) == :possible
  pub live shift = if @is_possible { @tried } else { 0 }

  // A trial ends if the hours that it moved have changed, if the switch is turned, or if it's no
  // longer allowed. Another tab can do that too, and so can Back or Forward.
  task end_trial_of_old_hours {
    restart on @usual, is_visiting, has_two_weeks

    @tried = 0
  }

  task end_refused_trial {
    restart on @shift

    @tried = @shift
  }

  pub fn move_to(wanted: Int) {
    if @usual.work.is_empty() { return }

    nearest = advice.nearest_possible(@usual, week.limits, wanted.clamp(-furthest, furthest))

    // If the usual hours overlap sleep, every possible shift may be to one side of them. Asking for
    // the other side then goes back to the usual hours.
    @tried = if nearest * wanted > 0 { nearest } else { 0 }
  }
}
