// A trial rewords the headline and the panels, which may then take more lines or fewer. Scrolling
// by as much keeps the control that tried it under the pointer.
import browser
import page
import ../rules/plan { Side }
import ../state

// How far the page has been pushed down, because it couldn't be scrolled back past its top.
var headroom = 0.0

// `control` is a selector for the one that was pressed.
pub action try_shift(side: Side, shift: Int, control: Text) {
  queue if running

  // The same press may have completed a time that leaves no shift to try.
  before = page.rect(control) else return
  state.try_shift(side, shift)
  await next_draw()
  after = page.rect(control) else return
  top = window.scroll_y - @headroom + after.y - before.y
  make_room(top)
  window.scroll_to(top: max(top, 0.0), behavior: :instant)
}

// Lets the window begin `top` pixels down the page, even if that takes it past either end.
fn make_room(top: F64) {
  @headroom = max(-top, 0.0)
  style = document.body.style
  style.set_property("padding-top", "{@headroom}px")
  style.set_property("min-height", if top > 0.0 { "calc(100vh + {top}px)" } else { "" })
}

task give_back_room {
  restart on state.plan, state.here.shift, state.there.shift

  if not try_shift.running { make_room(0.0) }
}
