// The form for a week's usual sleep and work.
import widgets/tabs
import ../rules/calendar { weekdays }
import ../rules/plan { Side }
import ../rules/schedule { Commute }
import ../state
import ../words
import ./break_fields { BreakFields }
import ./day_by_day { DayByDay }
import ./hours_fields { HoursFields }
import ./number_field { NumberField }
import ./week_warnings { WeekWarnings }

live whose = words.in_place(state.plan, state.edited_side)
live unusual_days = state.edited_schedule.days_using_own_hours()

pub view WeekForm() {
  var is_editing_days = false

  // Another tab may turn the switch, and Day by day mustn't go on with the other week.
  task close_days {
    restart on state.edited_side

    @is_editing_days = false
  }

  <section class="panel" aria-label="Your week{@whose}">
    <h2>"Your week{@whose}"</h2>
    <label class="switch">
      <input
        type="checkbox"
        role="switch"
        checked={state.has_two_weeks}
        on.change={state.switch_second_week(checked)}
      />
      "My week would be different there"
    </label>
    if state.has_two_weeks {
      <tabs.Tabs
        id="weeks"
        class="week-tabs"
        aria-label="Week to edit"
        items={Side.all}
        selected={state.edited_side}
        on.select={state.choose_side(value)}
      >
        view label(side) { {words.side_name(state.plan, side)} }
      </tabs.Tabs>

      // The key keeps what's half typed for one place out of the other's fields.
      <tabs.Panel id="weeks"><UsualHours key={state.edited_side}/></tabs.Panel>
    } else {
      <UsualHours/>
    }
    <button class="link" on.click={@is_editing_days = true}>
      if @unusual_days.is_empty() {
        "Some days are different…"
      } else {
        "Different on {words.weekday_list(@unusual_days)}…"
      }
    </button>
    if @is_editing_days { <DayByDay on.close={@is_editing_days = false}/> } else { <WeekWarnings/> }
  </section>
}

view UsualHours() {
  schedule = state.edited_schedule

  <div class="usual-hours">
    <Workdays/>
    <HoursFields
      name="Work"
      hours={schedule.work}
      on.pick={state.change_edited_schedule(it => it.work = value)}
    />
    <BreakFields
      name="Break"
      hours={schedule.usual_break}
      on.pick={state.change_edited_schedule(it => it.usual_break = value)}
    />
    <div class="commute">
      <NumberField
        label="Minutes' travel each way"
        shown="{schedule.commute}"
        rule="Enter from 0 to 240 whole minutes."
        read={text => Commute.of(try text.to_int())}
        min="0"
        max="240"
        on.pick={state.change_edited_schedule(it => it.commute = value)}
      />
    </div>
    <div>
      <h3 class="key asleep">"Sleep before a workday"</h3>
      <HoursFields
        name="Sleep before a workday"
        hours={schedule.workday_sleep}
        on.pick={state.change_edited_schedule(it => it.workday_sleep = value)}
      />
    </div>
    <div>
      <h3 class="key asleep">"Sleep before a day off"</h3>
      <HoursFields
        name="Sleep before a day off"
        hours={schedule.day_off_sleep}
        on.pick={state.change_edited_schedule(it => it.day_off_sleep = value)}
      />
    </div>
  </div>
}

view Workdays() {
  <div role="group" aria-label="Workdays">
    <h3 class="key busy">"Work"</h3>
    <div class="workdays">
      for day in weekdays {
        is_workday = state.edited_schedule.days[day].is_workday
        <button
          aria-label={words.weekday_names[day]}
          aria-pressed={is_workday}
          on.click={state.change_edited_schedule(it => it.days[day].is_workday = not is_workday)}
        >
          {words.weekday_names[day].first_bytes(2)}
        </button>
      }
    </div>
  </div>
}
