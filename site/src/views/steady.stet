// A trial rewords the headline and the panels, which may then take more lines or fewer. Scrolling
// by as much keeps the control that was pressed under the pointer.
import browser
import ../state

// How far down the page the window has to begin, in pixels. That may be above the page's top, or
// further than it scrolls, so ScrollRoom adds what's missing.
var window_top = 0.0

live room_above = max(-@window_top, 0.0)

// Call this just before a press changes a trial. `row` is then still in its place on the screen
// once the change has been drawn.
pub action hold(row: HTMLElement?) {
  skip if running

  held = row else return
  before = held.get_bounding_client_rect().y
  await next_draw()

  // The same press may have completed a time that leaves no shift to try, and so no such row.
  if not held.is_connected { return }
  moved_by = held.get_bounding_client_rect().y - before
  @window_top = window.scroll_y - @room_above + moved_by
  await next_draw()
  window.scroll_to(top: max(@window_top, 0.0), behavior: :instant)
}

// The room shows as a gap above the title or below the page, so it only lasts until the plan or a
// trial next changes. If that's the very change that a row is being held for, `hold` sets it anew.
task give_back_room {
  restart on state.plan, state.here.shift, state.there.shift

  if not hold.running { @window_top = 0.0 }
}

// This goes round the whole page.
pub view ScrollRoom(children: view(), ...div) {
  <div
    style.padding-top="{@room_above}px"
    style.min-height={if @window_top > 0.0 { "calc(100vh + {@window_top}px)" }}
    ...
  >
    children()
  </div>
}
