import browser
import time { TimeOfDay }
import ../rules/schedule { Hours, Time }
import ../state
import ../words

// Two time fields, which a screen reader calls "`name` from" and "`name` to".
pub view HoursFields(name: Str, hours: Hours, on.pick: Hours) {
  var was_put_back = false

  action explain() {
    restart if running

    // Between a press and its release, the message would move the button that was pressed.
    await Window.wait_for(["click", "keyup"])
    @was_put_back = true
  }

  task forget_refusal {
    restart on state.plan

    explain.stop()
    @was_put_back = false
  }

  // Outside a form, a half-empty time would also get a notice at the foot of the window.
  <form class="hours" novalidate on.submit={}>
    <TimeField
      name="{name} from"
      minutes={hours.from}
      on.pick={on.pick(Hours { ..hours, from: value })}
      on.put_back={explain()}
    />
    <span aria-hidden="true">"to"</span>
    <TimeField
      name="{name} to"
      minutes={hours.to}
      on.pick={on.pick(Hours { ..hours, to: value })}
      on.put_back={explain()}
    />
    if @was_put_back {
      <small class="field-error" role="alert">
        "That time wasn't complete, so it was put back."
      </small>
    }
  </form>
}

// The control that an event is in, if it's one that works by a click.
fn pressed_in(event: Event) -> Element? {
  event.target?.as<Element>()?.closest("button, summary, a, label:has([type=checkbox])")
}

// A time that's left half empty is never stored, so the field goes back to the one that counts.
view TimeField(name: Str, minutes: Time, on.pick: Time, on.put_back) {
  var is_half_empty = false

  fn enter(text: Str) {
    @is_half_empty = text.is_empty()
    if TimeOfDay.read(text) is some(entered) { on.pick(entered.hour * 60 + entered.minute) }
  }

  // A 12-hour clock only completes an hour of 0 as the field is left, and a warning may follow. So
  // a press takes the focus as it ends, when it's too late for that to move what was pressed.
  task keep_focus_until_click {
    run while @is_half_empty

    document.on_mousedown(event => if pressed_in(event) is not none { event.prevent_default() })
    document.on_click(
      event => if pressed_in(event) is some(control) { control.focus(prevent_scroll: true) },
      capture: true,
    )
  }

  <input
    type="time"
    aria-label={name}
    value={if @is_half_empty { "" } else { words.time_of_day(minutes) }}
    on.input={enter(value)}
    on.blur={if replace(edit @is_half_empty, false) { on.put_back() }}
  />
}
