import browser
import time { TimeOfDay }
import ../rules/schedule { Hours, Time }
import ../words

// Two time fields, which a screen reader calls "`name` from" and "`name` to".
pub view HoursFields(name: Str, hours: Hours, on.pick: Hours) {
  <div class="hours">
    <TimeField
      name="{name} from"
      minutes={hours.from}
      on.pick={on.pick(Hours { ..hours, from: value })}
    />
    <span aria-hidden="true">"to"</span>
    <TimeField name="{name} to" minutes={hours.to} on.pick={on.pick(Hours { ..hours, to: value })}/>
  </div>
}

view TimeField(name: Str, minutes: Time, on.pick: Time) {
  // A time that's left half empty is never stored, so the field goes back to the one that counts.
  fn restore(target: EventTarget?) {
    field = target?.as<HTMLInputElement>() else return
    if field.value.is_empty() { field.value = words.time_of_day(minutes) }
  }

  <input
    type="time"
    aria-label={name}
    value={TimeOfDay.from_ms_since_midnight(minutes * 60_000)}
    on.change={on.pick(value.hour * 60 + value.minute)}
    on.blur={restore(browser.event_of(event.handle)?.target)}
  />
}
