// How far the workday may move, and a slider for trying a move.
import ../rules/advice { Leeway, furthest, step }
import ../rules/plan { Goal }
import ../state
import ../words

// The slider's own step would stick at a shift that overlaps sleep.
fn press_key(event: KeyEvent) {
  match event.key {
    "ArrowLeft" | "ArrowDown" => state.try_next_shift(state.edited_side, is_later: false)
    "ArrowRight" | "ArrowUp" => state.try_next_shift(state.edited_side, is_later: true)
    else => return
  }

  event.prevent_default()
}

pub view ShiftForm() {
  side = state.edited_side
  (limits, shift) = (state.plan.week(side).limits, state.shift_in(side))
  title = "Move the workday{words.in_place(state.plan, side)}"

  <section class="panel" aria-label={title}>
    <h2>{title}</h2>
    <div class="limits">
      <Limit
        label="Earlier by up to"
        minutes={limits.earlier}
        on.pick={state.change_week(side, it => it.limits.earlier = value)}
      />
      <Limit
        label="Later by up to"
        minutes={limits.later}
        on.pick={state.change_week(side, it => it.limits.later = value)}
      />
    </div>
    <div class="segmented" role="group" aria-label="Aim">
      for goal in Goal.all {
        <button
          aria-pressed={state.plan.goal == goal}
          on.click={state.change(it => it.goal = goal)}
        >
          if goal == :winter { "Best in winter" } else { "Best all year" }
        </button>
      }
    </div>
    if state.has_two_weeks { <p class="hint">"That aim is for both places."</p> }
    <div class="trial">
      <span>"Try a shift"</span>
      <output>{words.shift(shift)}</output>
      <input
        type="range"
        aria-label="Try a shift"
        aria-valuetext={words.shift(shift)}
        min={-furthest}
        max={furthest}
        step={step}
        value={shift}
        on.input={state.try_shift(side, value)}
        on.keydown={press_key(event)}
      />
    </div>
    <p class="hint">"Or drag an hourglass's slats sideways. Point at any day to read it."</p>
  </section>
}

view Limit(label: Str, minutes: Leeway, on.pick: Leeway) {
  <label>
    {label}
    <select value={minutes} on.change={on.pick(value)}>
      <option value="0">"Not at all"</option>
      for choice in step..=furthest by step {
        <option value="{choice}">{words.length(choice)}</option>
      }
    </select>
  </label>
}
