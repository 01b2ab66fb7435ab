// The figures that someone would quote to a friend.
import ../outlook { outlook }
import ../state
import ../words

pub view Headline() {
  (here, there) = (state.here.name, state.there.name)

  // These subtract rounded hours, so that they agree with the totals that are shown.
  gain = words.whole_hours(state.there.ledger.year.sunny)
    - words.whole_hours(state.here.ledger.year.sunny)
  extra_daylight = words.whole_hours(state.there.daylight) - words.whole_hours(state.here.daylight)

  <p class="headline" role="status">
    if state.shift == 0 { "Moving" } else { "With work {words.shift(state.shift)}, moving" }
    " from {here} to {there} would "
    if gain == 0 {
      "leave you " <strong>"as much free sun"</strong> " in a year as you have now."
    } else {
      if gain > 0 { "give you an extra " } else { "cost you " }
      <strong>{gain.abs().with_noun("hour", "hours")}</strong>
      " of free sun a year."
    }
    if gain < 0 and extra_daylight > 0 {
      " "
      <span class="muted">
        "The sun is up for {extra_daylight.with_noun("hour", "hours")} longer there, but not when you're free."
      </span>
    }
  </p>
}

pub view Total(year: outlook) {
  <p class="total"><b>"{words.hours(year.ledger.year.sunny)} h"</b> " free in the sun"</p>
}

pub view Facts(year: outlook) {
  // The sun is up for about half of the year everywhere, so this never divides by zero.
  share = 100.0 * F64(year.ledger.year.sunny) / F64(year.daylight)
  sunless = year.ledger.sunless_days()

  <ul class="facts">
    <li><b>"{share.to_fixed(0)}%"</b> " of the daylight is yours"</li>
    <li class.bleak={sunless > 0}>
      <b>{sunless.with_noun("day", "days")}</b> " with no free sun at all"
    </li>
    <li class.bleak={sunless > 0}>
      <b>"{year.ledger.longest_sunless_run()}"</b> " of those in a row"
    </li>
  </ul>
}
