// The clear sheet over an hourglass. Pointing at it reads off a day, and dragging it moves work.
import browser
import ../outlook { outlook }
import ../picture/frame { Frame }
import ../rules/almanac { Almanac }
import ../rules/calendar { minutes_per_day }
import ../rules/sky
import ../rules/tally { Tally }
import ../state
import ../words

// A press only reads its day until it has slipped too far, and is a drag from then on.
data Press { start: PointerEvent, start_shift: Int, is_drag: Bool = false }

// A finger or a pen is less steady than a mouse.
fn Press.is_left_by(self, event: PointerEvent) -> Bool {
  slack = if event.touch or event.pen { 8.0 } else { 3.0 }

  // The browser's positions aren't exact, so a slip of 8 pixels may come as 8.00001.
  (event.client_x - @start.client_x).hypot(event.client_y - @start.client_y).round_to(2) > slack
}

// Both hourglasses read off the same day.
var chosen_day: Int? = none

// A finger's reading stays when it's lifted, until a tap elsewhere. A scroll ends with no
// pointerup, so the reading lasts on the way to the other hourglass.
task clear_at_tap_outside {
  document.on_pointerup(event => if event.target?.as<Element>()?.closest(".probe") is none {
    @chosen_day = none
  })
}

pub view DayProbe(outlook: outlook, frame: Frame) {
  var held: Press? = none

  // The keys start from midwinter.
  live row = @chosen_day.map(day => frame.row_of(day)) else frame.row_count() / 2
  live shown_day = frame.day_in(@row)
  live date = words.date(frame.calendar, @shown_day)
  live share = describe_share(outlook.ledger.days[@shown_day])
  live sun =
    describe_sky(outlook.almanac, @shown_day) + describe_length(outlook.ledger.days[@shown_day])

  fn choose_row(wanted: Int) {
    @chosen_day = frame.day_in(wanted.clamp(0, frame.row_count() - 1))
  }

  fn point(event: PointerEvent) {
    choose_row((event.y / event.height * F64(frame.row_count())).floor().to_int_clamped())
  }

  fn press(event: PointerEvent) {
    if event.button != 0 or @held is not none { return }
    point(event)
    @held = Press { start: event, start_shift: outlook.shift }
  }

  fn move(event: PointerEvent) {
    drag = @held else return point(event)
    if drag.start.id != event.id or not (drag.is_drag or drag.is_left_by(event)) { return }
    @held = Press { ..drag, is_drag: true }
    minutes = (event.x - drag.start.x) / event.width * F64(minutes_per_day)
    state.try_shift(
      outlook.side,
      drag.start_shift + minutes.to_int_clamped(-minutes_per_day, minutes_per_day),
    )
  }

  fn cancel_press() {
    if @held.take() is some(drag) and drag.is_drag {
      state.try_shift(outlook.side, drag.start_shift)
    }
  }

  fn press_key(event: KeyEvent) {
    match event.key {
      "ArrowUp" => choose_row(@row - 1)
      "ArrowDown" => choose_row(@row + 1)
      "PageUp" => choose_row(@row - 28)
      "PageDown" => choose_row(@row + 28)
      "Escape" => if @held is none { @chosen_day = none } else { cancel_press() }
      else => return
    }

    event.prevent_default()
  }

  <div
    class="probe"
    class.dragging={@held is not none}
    style.left="{frame.left()}px"
    style.top="{frame.top()}px"
    style.width="{frame.glass_width()}px"
    style.height="{frame.glass_height()}px"
    tabindex="0"
    role="slider"
    aria-label="A day in {outlook.name}"
    aria-orientation="vertical"
    aria-valuemax={frame.row_count() - 1}
    aria-valuenow={@row}
    aria-valuetext="{@date}: {@share}. {@sun}"
    on.pointerdown={press(event)}
    on.pointermove={move(event)}
    on.pointerup={if @held?.start.id == event.id { @held = none }}
    on.pointercancel={cancel_press()}
    on.pointerleave={if not event.touch { @chosen_day = none }}
    on.keydown={press_key(event)}
  >
    if @chosen_day is not none {
      <div
        class="hairline"
        class.high={@row < 70}
        style.top="{frame.middle_of(@shown_day) - frame.top()}px"
      >
        <p class="reading"><b>"{@date} · " <em>{@share}</em></b> " {@sun}"</p>
      </div>
    }
  </div>
}

fn describe_share(day: Tally) -> Text {
  if day.sunny == 0 { "no free sun" } else { "{words.length(day.sunny)} of free sun" }
}

fn describe_sky(almanac: Almanac, day: Int) -> Text {
  match sky.on_day(almanac, day) {
    :polar_day => "Midnight sun: it never sets"
    :polar_night => "Polar night: the sun never rises"
    :changing([]) => "The sun rises or sets in the repeated hour"
    :changing(crossings) => crossings
      .map(crossing => {
        time = words.time_of_day(almanac.time_at(crossing.minute))
        if crossing.is_sunrise { "Sunrise {time}" } else { "Sunset {time}" }
      })
      .join(" · ")
  }
}

fn describe_length(day: Tally) -> Text {
  if day.total() == minutes_per_day { return "" }
  " · Clocks go {if day.total() < minutes_per_day { "forward" } else { "back" }}"
}
