import ../rules/schedule { Hours }
import ./hours_fields { HoursFields }

const lunch = Hours { from: 12 * 60, to: 13 * 60 }

// Ticking the box gives the usual break, or else lunch. Equal times leave it ticked, since they may
// be on the way to others.
pub view BreakFields(name: Str, hours: Hours?, usual: Hours? = none, on.pick: Hours?) {
  <div class="break">
    <label>
      <input
        type="checkbox"
        aria-label={name}
        checked={hours is not none}
        on.change={on.pick(if checked { usual else lunch } else { none })}
      />
      "Break"
    </label>
    if hours is some(shown) {
      <HoursFields name={name} hours={shown} on.pick={on.pick(value)}/>
    }
  </div>
}
