// The weekly routine of sleep and work.
import widgets/dialog { Dialog }
import ../rules/calendar { Weekday }
import ../rules/schedule { Commute, Hours, weekdays }
import ../state
import ../words
import ./hours_fields { HoursFields }
import ./number_field { NumberField }

const lunch = Hours { from: 12 * 60, to: 13 * 60 }

live week = state.plan.schedule
live unusual_days = weekdays.filter(day => @week.days[day].has_own_hours())

pub view WeekForm() {
  var is_editing_days = false

  <section class="panel" aria-label="Your week">
    <h2>"Your week"</h2>
    <Workdays/>
    <HoursFields
      name="Work"
      hours={@week.work}
      on.pick={state.change(it => it.schedule.work = value)}
    />
    <BreakFields
      name="Break"
      hours={@week.usual_break}
      offered={lunch}
      on.pick={state.change(it => it.schedule.usual_break = value)}
    />
    <div class="commute">
      <NumberField
        label="Minutes' travel each way"
        shown="{@week.commute}"
        rule="Enter from 0 to 240 whole minutes."
        read={text => Commute.of(try text.to_int())}
        min="0"
        max="240"
        on.pick={state.change(it => it.schedule.commute = value)}
      />
    </div>
    <div>
      <h3 class="key asleep">"Sleep before a workday"</h3>
      <HoursFields
        name="Sleep before a workday"
        hours={@week.workday_sleep}
        on.pick={state.change(it => it.schedule.workday_sleep = value)}
      />
    </div>
    <div>
      <h3 class="key asleep">"Sleep before a day off"</h3>
      <HoursFields
        name="Sleep before a day off"
        hours={@week.day_off_sleep}
        on.pick={state.change(it => it.schedule.day_off_sleep = value)}
      />
    </div>
    <button class="link" on.click={@is_editing_days = true}>
      if @unusual_days.is_empty() {
        "Some days are different…"
      } else {
        "Different on {words.weekday_list(@unusual_days)}…"
      }
    </button>
    if @is_editing_days { <DayByDay on.close={@is_editing_days = false}/> } else { <Warnings/> }
  </section>
}

view Workdays() {
  <div role="group" aria-label="Workdays">
    <h3 class="key busy">"Work"</h3>
    <div class="workdays">
      for day in weekdays {
        is_workday = @week.days[day].is_workday
        <button
          aria-label={words.weekday_names[day]}
          aria-pressed={is_workday}
          on.click={state.change(it => it.schedule.days[day].is_workday = not is_workday)}
        >
          {words.weekday_names[day].first_bytes(2)}
        </button>
      }
    </div>
  </div>
}

// Ticking the box gives the break that's offered. Equal times leave it ticked, since they may be on
// the way to others.
view BreakFields(name: Str, hours: Hours?, offered: Hours, on.pick: Hours?) {
  <div class="break">
    <label>
      <input
        type="checkbox"
        aria-label={name}
        checked={hours is not none}
        on.change={on.pick(if checked { offered } else { none })}
      />
      "Break"
    </label>
    if hours is some(shown) {
      <HoursFields name={name} hours={shown} on.pick={on.pick(value)}/>
    }
  </div>
}

view Warnings() {
  (empty, clashing) = (@week.empty_workdays(), @week.clashing_days())
  unbroken = @week.days_missing_break()

  if not empty.is_empty() {
    <p class="alert warning" role="status">
      "Work on {words.weekday_list(empty)} begins and ends at the same time, so it counts as no work. "
      "To enter a 24-hour shift, end it a minute earlier."
    </p>
  }
  if not clashing.is_empty() {
    <p class="alert warning" role="status">
      "Work or travel on {words.weekday_list(clashing)} overlaps sleep. Those minutes count as sleep."
    </p>
  }
  if not unbroken.is_empty() {
    <p class="alert warning" role="status">
      "Work on {words.weekday_list(unbroken)} gets no break. "
      "A break has to begin after work begins, and end before it ends."
    </p>
  }
}

view DayByDay(on.close) {
  <Dialog class="day-by-day" aria-label="Day by day" on.close={on.close()}>
    <h2>"Day by day"</h2>
    <p class="muted">"A day's sleep is the one that you wake from on that day."</p>
    <div class="days">
      for day in weekdays { <DayRow day={day}/> }
    </div>
    <Warnings/>
    <footer>
      <button
        disabled={@unusual_days.is_empty()}
        on.click={state.change(it => it.schedule.forget_own_hours())}
      >
        "Use the usual hours"
      </button>
      <button class="primary" on.click={on.close()}>"Done"</button>
    </footer>
  </Dialog>
}

view DayRow(day: Weekday) {
  name = words.weekday_names[day]

  <div class="day">
    <h3>{name}</h3>
    <div class="part">
      <span class="key asleep">"Sleep"</span>
      <HoursFields
        name="{name}'s sleep"
        hours={@week.sleep_on(day)}
        on.pick={state.change(it => it.schedule.set_sleep_on(day, value))}
      />
    </div>
    <div class="part">
      <span class="key busy">"Work"</span>
      if @week.work_on(day) is some(hours) {
        <HoursFields
          name="{name}'s work"
          hours={hours}
          on.pick={state.change(it => it.schedule.set_work_on(day, value))}
        />
      } else {
        <span class="muted">"Day off"</span>
      }
    </div>
    if @week.days[day].is_workday {
      <BreakFields
        name="{name}'s break"
        hours={@week.break_on(day)}
        offered={@week.usual_break else lunch}
        on.pick={state.change(it => it.schedule.set_break_on(day, value))}
      />
    }
  </div>
}
