// The best shift for one place, and a chart of all the candidates.
import browser
import ../outlook { outlook }
import ../rules/advice { Candidate, furthest }
import ../rules/calendar { Weekday }
import ../rules/plan { Side }
import ../state
import ../words
import ./steady

pub view Suggestion(outlook: outlook) {
  <div class="panel suggestion">
    if outlook.routine.work.is_empty() {
      <p>"There's no workday to move. All the sun that you're awake for is already yours."</p>
    } else if outlook.advice.best is some(best) {
      // These days are all that can stop a trial from being kept, as `tried_shift_can_be_kept` in
      // rules/plan.stet proves. So they both disable the button and explain it.
      crossing = outlook.week.schedule.days_crossing_midnight(outlook.shift)

      <Verdict outlook={outlook} best={best}/>
      <Keep side={outlook.side} tried={outlook.shift} crosses_midnight={not crossing.is_empty()}/>
      <Chart
        side={outlook.side}
        bars={outlook.advice.candidates}
        best={best}
        tried={outlook.shift}
      />
      if not crossing.is_empty() { <MidnightWarning days={crossing}/> }
    } else {
      <p>
        "No quarter-hour shift within your limits keeps work clear of sleep. "
        "Widen them, or change your hours."
      </p>
    }
  </div>
}

view Verdict(outlook: outlook, best: Candidate) {
  var row: HTMLElement? = none

  <div class="verdict" on.mount={@row = element}>
    <Sentence outlook={outlook} best={best}/>
    if best.shift != 0 {
      is_tried = outlook.shift == best.shift
      <button
        class.primary={not is_tried}
        on.click={
          steady.hold(@row)
          state.try_shift(outlook.side, if is_tried { 0 } else { best.shift })
        }
      >
        if is_tried { "Put it back" } else { "Try it" }
      </button>
    }
  </div>
}

view Sentence(outlook: outlook, best: Candidate) {
  period = outlook.period_name
  minutes = best.gain.abs().with_noun("sunny minute", "sunny minutes")

  <p>
    if best.shift == 0 {
      <strong>"Keep your hours."</strong>
      " No quarter-hour shift within your limits rescues any sun "
      if state.plan.goal == :whole_year { "over the year." } else { "{period}." }
    } else {
      <strong>"Start {words.shift(best.shift)}{new_start(outlook, best.shift)}."</strong>
      if best.gain > 0 {
        " That rescues " <em>{minutes}</em> " {period}{in_hours(best.gain)}."
      } else {
        " That gets work clear of your sleep, at a cost of {minutes} {period}."
      }
    }
  </p>
}

fn new_start(outlook: outlook, shift: Int) -> Text {
  start = outlook.week.schedule.common_start(shift) else return ""
  ", at {words.time_of_day(start)}"
}

fn in_hours(minutes: Int) -> Text {
  if minutes < 90 { "" } else { ", or about {words.hours(minutes)} hours" }
}

// The row is there with no trial too, so that nothing moves under a pointer that starts one. It
// takes the focus when its button goes.
view Keep(side: Side, tried: Int, crosses_midnight: Bool) {
  <div class="keep" tabindex="-1">
    if tried == 0 {
      <p>"Try a shift, and you can make it your usual hours."</p>
    } else {
      <p>
        "Trying {words.shift(tried)}{if crosses_midnight { ", across midnight." } else { "." }}"
      </p>
      <button class="primary" disabled={crosses_midnight} on.click={state.keep_shift(side)}>
        "Make these my hours"
      </button>
    }
  </div>
}

// This goes under the chart, so that it pushes neither that nor the buttons as it comes.
view MidnightWarning(days: [Weekday]) {
  <div class="alert warning" role="status">
    "This takes the start of work on {words.weekday_list(days)} across midnight, so it can't be kept. "
    "Enter these hours and their days by hand instead."
  </div>
}

view Chart(side: Side, bars: [Candidate], best: Candidate, tried: Int) {
  var row: HTMLElement? = none

  fn move_focus(from: Int, event: KeyEvent) {
    if event.alt or event.meta { return }  // With an arrow, these go Back or Forward.
    to = match event.key {
      "ArrowLeft" => max(from - 1, 0)
      "ArrowRight" => min(from + 1, bars.size - 1)
      "Home" => 0
      "End" => bars.size - 1
      else => return
    }

    event.prevent_default()
    Window.focus("bar-{side.name}-{to}")
  }

  // The scale is never under an hour, so that a gain of a few minutes looks as small as it is.
  highest = max(bars.map(bar => bar.gain).max() else 0, 60)
  lowest = min(bars.map(bar => bar.gain).min() else 0, 0)
  percent = 100.0 / F64(highest - lowest)

  // Tab only stops at the shift that's shown, and the arrow keys go on from there.
  <div class="chart" role="group" aria-label="Sun gained by each shift" on.mount={@row = element}>
    for i, bar in bars key bar.shift {
      <button
        class="plain {bar.standing.name}"
        class.best={bar == best}
        id="bar-{side.name}-{i}"
        tabindex={if bar.shift == tried { 0 } else { -1 }}
        aria-label={describe(bar)}
        aria-pressed={bar.shift == tried}
        data-tip={describe(bar)}
        on.click={
          if bar.standing == :possible {
            steady.hold(@row)
            state.try_shift(side, bar.shift)
          }
        }
        on.keydown={move_focus(i, event)}
      >
        <span
          class.loss={bar.gain < 0}
          style.bottom="{F64(-lowest) * percent}%"
          style.height="{F64(bar.gain.abs()) * percent}%"
        ></span>
      </button>
    }
  </div>
  <div class="axis" aria-hidden="true">
    for shift in [-furthest, 0, furthest] { <span>{words.shift(shift)}</span> }
  </div>
  <div class="keys" aria-hidden="true">
    <span class="key best">"Best"</span>
    <span class="key possible">"Allowed"</span>
    <span class="key past_limits">"Past your limits"</span>
    <span class="key overlaps_sleep">"Overlaps sleep"</span>
  </div>
}

fn describe(bar: Candidate) -> Text {
  name = words.shift(bar.shift)
  effect = "{if bar.gain < 0 { "loses" } else { "gains" }} {words.length(bar.gain.abs())}"
  match bar.standing {
    :overlaps_sleep => "{name}: overlaps sleep"
    :past_limits => "{name}: {effect}, past your limits"
    :possible => if bar.shift == 0 { name } else { "{name}: {effect}" }
  }
}
