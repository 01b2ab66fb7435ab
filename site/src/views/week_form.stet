// The weekly routine of sleep and work.
import widgets/dialog { Dialog }
import widgets/tabs
import ../rules/calendar { Weekday, weekdays }
import ../rules/plan { Side }
import ../rules/schedule { Commute, Hours, Schedule }
import ../state
import ../words
import ./hours_fields { HoursFields }
import ./number_field { NumberField }

const lunch = Hours { from: 12 * 60, to: 13 * 60 }

live schedule = state.plan.week(state.edited_side).schedule
live whose = words.in_place(state.plan, state.edited_side)
live unusual_days = weekdays.filter(day => @schedule.days[day].uses_own_hours())

fn change(make_change: pure fn(edit Schedule)) {
  state.change_week(state.edited_side, it => make_change(edit it.schedule))
}

pub view WeekForm() {
  var is_editing_days = false

  // Another tab may turn the switch, and Day by day mustn't go on with the other week.
  task close_days {
    restart on state.edited_side

    @is_editing_days = false
  }

  <section class="panel" aria-label="Your week{@whose}">
    <h2>"Your week{@whose}"</h2>
    <label class="switch">
      <input
        type="checkbox"
        role="switch"
        checked={state.has_two_weeks}
        on.change={state.switch_second_week(checked)}
      />
      "My week would be different there"
    </label>
    if state.has_two_weeks {
      <tabs.Tabs
        id="weeks"
        class="week-tabs"
        aria-label="Week to edit"
        items={Side.all}
        selected={state.edited_side}
        on.select={state.choose_side(value)}
      >
        view label(side) { {words.side_name(state.plan, side)} }
      </tabs.Tabs>

      // The key keeps what's half typed for one place out of the other's fields.
      <tabs.Panel id="weeks"><UsualHours key={state.edited_side}/></tabs.Panel>
    } else {
      <UsualHours/>
    }
    <button class="link" on.click={@is_editing_days = true}>
      if @unusual_days.is_empty() {
        "Some days are different…"
      } else {
        "Different on {words.weekday_list(@unusual_days)}…"
      }
    </button>
    if @is_editing_days { <DayByDay on.close={@is_editing_days = false}/> } else { <Warnings/> }
  </section>
}

view UsualHours() {
  <div class="usual-hours">
    <Workdays/>
    <HoursFields name="Work" hours={@schedule.work} on.pick={change(it => it.work = value)}/>
    <BreakFields
      name="Break"
      hours={@schedule.usual_break}
      offered={lunch}
      on.pick={change(it => it.usual_break = value)}
    />
    <div class="commute">
      <NumberField
        label="Minutes' travel each way"
        shown="{@schedule.commute}"
        rule="Enter from 0 to 240 whole minutes."
        read={text => Commute.of(try text.to_int())}
        min="0"
        max="240"
        on.pick={change(it => it.commute = value)}
      />
    </div>
    <div>
      <h3 class="key asleep">"Sleep before a workday"</h3>
      <HoursFields
        name="Sleep before a workday"
        hours={@schedule.workday_sleep}
        on.pick={change(it => it.workday_sleep = value)}
      />
    </div>
    <div>
      <h3 class="key asleep">"Sleep before a day off"</h3>
      <HoursFields
        name="Sleep before a day off"
        hours={@schedule.day_off_sleep}
        on.pick={change(it => it.day_off_sleep = value)}
      />
    </div>
  </div>
}

view Workdays() {
  <div role="group" aria-label="Workdays">
    <h3 class="key busy">"Work"</h3>
    <div class="workdays">
      for day in weekdays {
        is_workday = @schedule.days[day].is_workday
        <button
          aria-label={words.weekday_names[day]}
          aria-pressed={is_workday}
          on.click={change(it => it.days[day].is_workday = not is_workday)}
        >
          {words.weekday_names[day].first_bytes(2)}
        </button>
      }
    </div>
  </div>
}

// Ticking the box gives the break that's offered. Equal times leave it ticked, since they may be on
// the way to others.
view BreakFields(name: Str, hours: Hours?, offered: Hours, on.pick: Hours?) {
  <div class="break">
    <label>
      <input
        type="checkbox"
        aria-label={name}
        checked={hours is not none}
        on.change={on.pick(if checked { offered } else { none })}
      />
      "Break"
    </label>
    if hours is some(shown) {
      <HoursFields name={name} hours={shown} on.pick={on.pick(value)}/>
    }
  </div>
}

view Warnings() {
  <WeekWarnings side={:here}/>
  if state.has_two_weeks { <WeekWarnings side={:there}/> }
}

view WeekWarnings(side: Side) {
  (week, place) = (state.plan.week(side), words.in_place(state.plan, side))
  (empty, clashing) = (week.schedule.empty_workdays(), week.schedule.clashing_days())
  unbroken = week.schedule.days_missing_break()

  if not empty.is_empty() {
    <p class="alert warning" role="status">
      "Work{place} on {words.weekday_list(empty)} begins and ends at the same time, so it counts as no work. "
      "To enter a 24-hour shift, end it a minute earlier."
    </p>
  }
  if not clashing.is_empty() {
    <p class="alert warning" role="status">
      "Work or travel{place} on {words.weekday_list(clashing)} overlaps sleep. Those minutes count as sleep."
    </p>
  }
  if not unbroken.is_empty() {
    <p class="alert warning" role="status">
      "Work{place} on {words.weekday_list(unbroken)} gets no break. "
      "A break has to begin after work begins, and end before it ends."
    </p>
  }
}

view DayByDay(on.close) {
  <Dialog class="day-by-day" aria-label="Day by day{@whose}" on.close={on.close()}>
    <h2>"Day by day{@whose}"</h2>
    <p class="muted">"A day's sleep is the one that you wake from on that day."</p>
    <div class="days">
      for day in weekdays { <DayRow day={day}/> }
    </div>
    <Warnings/>
    <footer>
      <UsualHoursButton/>
      <button class="primary" on.click={on.close()}>"Done"</button>
    </footer>
  </Dialog>
}

// This is only drawn in Day by day, so its question goes when that does.
view UsualHoursButton() {
  var is_asking = false

  task ask {
    run while @is_asking
    restart on @schedule  // Another tab may change the days that the question names.

    var usual = @schedule
    days = usual.days_storing_own_hours()
    is_agreed = not days.is_empty()
      and await dialog.confirm(
        "Use the usual hours every day{@whose}?",
        detail: "The hours and breaks that you set for {words.weekday_list(days)} would be lost for good.",
        accept: "Replace my hours",
        decline: "Keep mine",
        is_destructive: true,
      )

    @is_asking = false
    if not is_agreed { return }
    usual.forget_own_hours()
    change(it => it = usual)
  }

  <button disabled={@unusual_days.is_empty()} on.click={@is_asking = true}>
    "Use the usual hours"
  </button>
}

view DayRow(day: Weekday) {
  name = words.weekday_names[day]

  <div class="day">
    <h3>{name}</h3>
    <div class="part">
      <span class="key asleep">"Sleep"</span>
      <HoursFields
        name="{name}'s sleep"
        hours={@schedule.sleep_on(day)}
        on.pick={change(it => it.set_sleep_on(day, value))}
      />
    </div>
    <div class="part">
      <span class="key busy">"Work"</span>
      if @schedule.work_on(day) is some(hours) {
        <HoursFields
          name="{name}'s work"
          hours={hours}
          on.pick={change(it => it.set_work_on(day, value))}
        />
      } else {
        <span class="muted">"Day off"</span>
      }
    </div>
    if @schedule.days[day].is_workday {
      <BreakFields
        name="{name}'s break"
        hours={@schedule.break_on(day)}
        offered={@schedule.usual_break else lunch}
        on.pick={change(it => it.set_break_on(day, value))}
      />
    }
  </div>
}
