// Sending a plan to a friend, opening one, and starting over.
import browser
import icons { Icon }
import json
import widgets/toasts
import ../rules/plan { Plan }
import ../state
import ../words
import ./confirmation { confirmation }

action copy_link() {
  skip if running

  query: Href = "?plan={json.encode(state.plan)}"
  if await Clipboard.write("{window.location.origin}{window.location.pathname}{query}") {
    toasts.show("Copied a link to your places and your hours.", kind: :success)
  } else {
    toasts.show("This browser wouldn't copy the link.", kind: :error)
  }
}

action start_over() {
  restart if running

  before = copy state.plan
  state.change(it => it = Plan.example())
  if await toasts.show_with_button("Back to the example.", "Undo") {
    state.change(it => it = before)
  }
}

// Undo may only replace the example that Start over left. So it's withdrawn once that's been
// changed, in any tab, or once the page goes between a linked plan and one's own.
task withdraw_undo_after_change {
  restart on state.plan

  if state.plan != Plan.example() { start_over.stop() }
}

task withdraw_undo_from_other_plan {
  restart on state.is_visiting

  start_over.stop()
}

pub view PlanButtons() {
  <div class="row plan-buttons">
    <button class="ghost small" on.click={copy_link()}>
      <Icon name={icons.link}/>"Copy a link"
    </button>
    <button class="ghost small" disabled={state.plan == Plan.example()} on.click={start_over()}>
      <Icon name={icons.rotate_ccw}/>"Start over"
    </button>
  </div>
}

pub view PlanNotices() {
  if state.has_link {
    <div class="panel link-notice">
      if state.is_visiting {
        <p>"This plan came from a link. Changes to it aren't saved."</p>
        <SaveButton/>
      } else {
        <p>"That link couldn't be read. It may have been cut short."</p>
      }
      <button class="small" on.click={state.leave_link()}>"Go to my own plan"</button>
    </div>
  }
  if state.shows_stand_in {
    <p class="alert warning" role="status">
      "Your saved plan couldn't be read, so this is the example."
    </p>
  }
}

// This is only drawn with a link's plan, so its question goes when that does.
view SaveButton() {
  live question = confirmation()

  fn save_or_ask() {
    if state.would_lose_own_plan() { @question.open() } else { state.keep_linked_plan() }
  }

  task save_if_agreed {
    run while @question.is_open
    restart on state.saved_plan  // Another tab may change the plan that the question names.

    loss = describe_loss(state.saved_plan)
    if await @question.is_agreed("Replace your own plan?", loss, "Replace my plan") {
      state.keep_linked_plan()
    }
  }

  <button class="small" on.click={save_or_ask()}>"Save it in place of mine"</button>
}

fn describe_loss(own: Plan) -> Text {
  (here, there) = (words.place_name(own.here), words.place_name(own.there))

  // A second week that's switched off is easy to forget.
  also = if own.second is none { "" } else { ", and so would its second week" }
  "Yours goes from {here} to {there}. Its places and hours would be lost for good{also}."
}
