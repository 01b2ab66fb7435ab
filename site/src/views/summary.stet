// The figures that someone would quote to a friend.
import ../outlook { outlook }
import ../rules/difference { Split, hours_gained }
import ../rules/plan { Side }
import ../state
import ../words

// A shorter run of days with no free sun isn't headline news.
const long_run = 7

pub view Headline() {
  gain = hours_gained(state.here.ledger.year.sunny, state.there.ledger.year.sunny)
  (present_run, new_run) = (state.here.sunless_run, state.there.sunless_run)

  <p class="headline" class.two-weeks={state.has_two_weeks} role="status">
    "Moving from {state.here.name} to {state.there.name} would "
    if gain == 0 {
      "leave you " <strong>"as much free sun"</strong> " in a year as you have now."
    } else {
      if gain > 0 { "give you an extra " } else { "cost you " }
      <strong>{gain.abs().with_noun("hour", "hours")}</strong>
      " of free sun a year."
    }
    " "
    <span class="muted">{afterthought(gain)}</span>
    if new_run >= long_run and new_run > present_run {
      " "
      <small class="muted">
        "Your longest run with no free sun would be {new_run} days there, and is {present_run} now."
      </small>
    }
  </p>
}

fn describe_split() -> Text {
  split = Split(state.here.almanac, state.here.routine, state.there.almanac, state.there.routine)
  parts = "The place {effect(split.place)}, and the new week {effect(split.week)}."
  trials = Side.all
    .filter(side => state.shift_in(side) != 0)
    .map(side => "{words.shift(state.shift_in(side))}{words.in_place(state.plan, side)}")
  if trials.is_empty() { parts } else { "{parts} That's with work {trials.join(" and ")}." }
}

fn effect(gain: Int) -> Text {
  if gain == 0 { return "makes no change" }
  "{if gain > 0 { "gives" } else { "costs" }} you {gain.abs().with_noun("hour", "hours")}"
}

fn afterthought(gain: Int) -> Text {
  if state.has_two_weeks { return describe_split() }
  if state.here.shift != 0 {
    return "That's with work {words.shift(state.here.shift)} in both places."
  }

  longer = hours_gained(state.here.daylight, state.there.daylight)
  if gain < 0 and longer > 0 {
    hours = longer.with_noun("hour", "hours")
    return "The sun is up for {hours} longer there, but not when you're free."
  }

  "Your darkest month would have {darkest(state.there)} h, where it has {darkest(state.here)} h now."
}

fn darkest(outlook: outlook) -> Text {
  words.hours(outlook.ledger.months.map(month => month.sunny).min() else 0)
}

pub view Total(outlook: outlook) {
  <p class="total"><b>"{words.hours(outlook.ledger.year.sunny)} h"</b> " free in the sun"</p>
}

pub view Facts(outlook: outlook) {
  // The sun is up for about half of the year everywhere, so this never divides by zero.
  share = 100.0 * F64(outlook.ledger.year.sunny) / F64(outlook.daylight)
  sunless = outlook.ledger.sunless_days()

  <ul class="facts">
    <li><b>"{share.to_fixed(0)}%"</b> " of the daylight is yours"</li>
    <li class.bleak={sunless > 0}>
      <b>{sunless.with_noun("day", "days")}</b> " with no free sun"
    </li>
    <li class.bleak={sunless > 0}>
      <b>"{outlook.sunless_run}"</b> " in a row, at worst"
    </li>
  </ul>
}
