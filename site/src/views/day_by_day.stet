// The dialog in which any day gets hours of its own.
import widgets/dialog { Dialog }
import ../rules/calendar { Weekday, weekdays }
import ../state
import ../words
import ./break_fields { BreakFields }
import ./confirmation { confirmation }
import ./hours_fields { HoursFields }
import ./week_warnings { WeekWarnings }

live whose = words.in_place(state.plan, state.edited_side)

pub view DayByDay(on.close) {
  <Dialog class="day-by-day" aria-label="Day by day{@whose}" on.close={on.close()}>
    <h2>"Day by day{@whose}"</h2>
    <p class="muted">"A day's sleep is the one that you wake from on that day."</p>
    <div class="days">
      for day in weekdays { <DayRow day={day}/> }
    </div>
    <WeekWarnings/>
    <footer>
      <UsualHoursButton/>
      <button class="primary" on.click={on.close()}>"Done"</button>
    </footer>
  </Dialog>
}

view DayRow(day: Weekday) {
  (schedule, name) = (state.edited_schedule, words.weekday_names[day])

  <div class="day">
    <h3>{name}</h3>
    <div class="part">
      <span class="key asleep">"Sleep"</span>
      <HoursFields
        name="{name}'s sleep"
        hours={schedule.sleep_on(day)}
        on.pick={state.change_edited_schedule(it => it.set_sleep_on(day, value))}
      />
    </div>
    <div class="part">
      <span class="key busy">"Work"</span>
      if schedule.work_on(day) is some(hours) {
        <HoursFields
          name="{name}'s work"
          hours={hours}
          on.pick={state.change_edited_schedule(it => it.set_work_on(day, value))}
        />
      } else {
        <span class="muted">"Day off"</span>
      }
    </div>
    if schedule.days[day].is_workday {
      <BreakFields
        name="{name}'s break"
        hours={schedule.break_on(day)}
        usual={schedule.usual_break}
        on.pick={state.change_edited_schedule(it => it.set_break_on(day, value))}
      />
    }
  </div>
}

// This is only drawn in Day by day, so its question goes when that does.
view UsualHoursButton() {
  live question = confirmation()

  task wipe_if_agreed {
    run while @question.is_open
    restart on state.edited_schedule  // Another tab may change the days that the question names.

    days = state.edited_schedule.days_storing_own_hours()
    if days.is_empty() { return @question.close() }
    title = "Use the usual hours every day{@whose}?"
    loss =
      "The hours and breaks that you set for {words.weekday_list(days)} would be lost for good."
    if await @question.is_agreed(title, loss, "Replace my hours") {
      state.change_edited_schedule(it => it.forget_own_hours())
    }
  }

  <button
    disabled={state.edited_schedule.days_using_own_hours().is_empty()}
    on.click={@question.open()}
  >
    "Use the usual hours"
  </button>
}
