import test_tabs { BrowserTab, css }
import ../rules/plan { Plan }
import ../rules/samples { split_day }
import ../testing/controls { enter_hours, keep_button, move_to, try_button }
import ../testing/figures { shift_shown, totals }
import ../testing/pictures { point_at_day, spot }
import ../testing/plans { link_to }
import ../testing/pointers { Pointer, open_page }

with test_tabs

const left_glass = css("#here .hourglass")

test "pointing at a day reads it off in both places, with no sunrise where there's none" {
  set_time_limit(120s)
  tab = open_page()
  point_at_day(tab, "here", 12, 21)
  expect tab.texts(css(".reading")) == [
    "Tue 21 Dec · 39 min of free sun Sunrise 07:51 · Sunset 17:18",
    "Tue 21 Dec · no free sun Polar night: the sun never rises",
  ]
  point_at_day(tab, "here", 6, 21)
  expect tab.texts(css("#there .reading"))
    == ["Mon 21 Jun · 7 h of free sun Midnight sun: it never sets"]
  point_at_day(tab, "here", 3, 28)
  expect tab.has_text(css("#here .reading"), "Clocks go forward")
  point_at_day(tab, "here", 10, 31)
  expect tab.has_text(css("#here .reading"), "Clocks go back")
  tab.hover(css("h1"))
  expect tab.count(css(".reading")) == 0
}

test "a day whose sunset was in the day before, as the clocks went back, still gets a reading" {
  set_time_limit(120s)
  tab = open_page(address: link_to(Plan { ..Plan.example(), here: split_day }))
  point_at_day(tab, "here", 10, 31)
  expect tab.texts(css("#here .reading"))
    == ["Sun 31 Oct · no free sun The sun rises or sets in the repeated hour · Clocks go back"]
}

test "the keys step through the days, which are the same in the other hemisphere" {
  set_time_limit(120s)
  tab = open_page()
  move_to(tab, "Sydney")
  tab.press_in("A day in Lisbon", "pageup")
  tab.press("down")
  expect tab.texts(css(".reading")).map(text => text[..9]) == ["Fri 3 Dec", "Fri 3 Dec"]
  tab.press("pagedown")
  tab.press("up")
  expect tab.has_text(css("#here .reading"), "Thu 30 Dec")
  tab.press("escape")
  expect tab.count(css(".reading")) == 0
}

test "dragging moves work as far as the limits and sleep allow, and stops when it's let go" {
  set_time_limit(120s)
  tab = open_page()
  point_at_day(tab, "here", 9, 15)
  tab.pointer_down()
  point_at_day(tab, "here", 9, 15, hour: 20.0)
  expect shift_shown(tab) == "2 h later"
  point_at_day(tab, "here", 9, 15, hour: 2.0)
  expect shift_shown(tab) == "1 h 30 min earlier"
  point_at_day(tab, "here", 9, 15, hour: 13.05)
  tab.pointer_up()
  point_at_day(tab, "here", 12, 21, hour: 18.0)
  expect shift_shown(tab) == "1 h later"
  expect tab.has_text(css("#here .reading"), "1 h 39 min of free sun")

  // A second drag starts from there, and Escape takes it back.
  tab.pointer_down()
  point_at_day(tab, "here", 9, 15, hour: 17.5)
  expect shift_shown(tab) == "30 min later"
  tab.press("escape")
  point_at_day(tab, "here", 9, 15, hour: 16.0)
  tab.pointer_up()
  expect shift_shown(tab) == "1 h later"
}

test "a finger's drag that's interrupted is taken back" {
  set_time_limit(120s)
  tab = open_page()
  (x, y) = spot(tab, "here", 9, 15, 12.0)
  tab.finger_down(left_glass, x, y)
  tab.finger_move(left_glass, x + 100.0, y)
  expect shift_shown(tab) == "2 h later"
  tab.cancel_touch()
  expect shift_shown(tab) == "usual hours"
}

test "a finger neither moves the mouse's drag nor ends it" {
  set_time_limit(120s)
  tab = open_page()
  point_at_day(tab, "here", 9, 15)
  tab.pointer_down()
  (x, y) = spot(tab, "here", 9, 15, 18.0)
  tab.finger_down(left_glass, x, y)
  tab.finger_move(left_glass, x + 30.0, y)
  tab.finger_up()
  expect shift_shown(tab) == "usual hours"
  point_at_day(tab, "here", 9, 15, hour: 13.0)
  expect shift_shown(tab) == "1 h later"
}

test "a tap on an hourglass gives both a reading, and a tap on the title clears them" {
  set_time_limit(120s)
  tab = open_page(pointer: :finger)
  tab.tap("A day in Lisbon")
  expect tab.count(css(".reading")) == 2
  tab.tap(css("h1"))
  expect tab.count(css(".reading")) == 0
}

test "a tap on anything but an hourglass clears the reading" {
  set_time_limit(300s)
  tab = open_page(pointer: :finger)
  outside: List<Text> = [
    css(".headline"), css("#here .jar-labels"), css("#here summary"), "Friday", "Start over",
    "Work from", css("td", text: "March"), css("footer h3", text: "The jars"),
  ]

  for target in outside {
    tab.tap("A day in Lisbon")
    tab.tap("A day in Tromsø")
    expect tab.count(css(".reading")) == 2
    tab.tap(target)
    expect tab.count(css(".reading")) == 0
  }
}

test "a reading outlasts a scroll to the other hourglass, and a drag that ends off its own" {
  set_time_limit(120s)
  tab = open_page(pointer: :finger)
  tab.finger_down("A day in Lisbon", 20.0, 100.0)
  tab.finger_move("A day in Lisbon", -30.0, 100.0)
  tab.finger_up()
  expect tab.count(css(".reading")) == 2

  // A browser cancels the touch that it takes for a scroll.
  tab.finger_down(css("#here .jar-labels"), 20.0, 10.0)
  tab.cancel_touch()
  expect tab.count(css(".reading")) == 2
}

// Presses 22 December in Lisbon, and then moves to each of these distances across and down from
// there. They're on the screen, since a trial's headline may move the hourglass.
fn press_along(tab: BrowserTab, pointer: Pointer, path: [(F64, F64)]) {
  (x, y) = spot(tab, "here", 12, 22, 12.0)
  pointer.go_down(tab, left_glass, x, y)
  top = tab.bounding_box(left_glass).y
  for (across, down) in path {
    pointer.move(tab, left_glass, x + across, y + down + top - tab.bounding_box(left_glass).y)
  }

  pointer.let_go(tab)
}

test "a tap that slips only reads the day, but a drag may come back as near" {
  set_time_limit(120s)
  tab = open_page(pointer: :finger)
  for slip in [2.0, 7.0] {
    press_along(tab, :finger, [(slip, 0.0)])
    expect tab.has_text(css("#here .reading"), "22 Dec · 39 min of free sun")
    expect totals(tab) == ["1,913 h", "1,806 h"]
  }

  (x, y) = spot(tab, "here", 12, 22, 12.0)
  tab.finger_down(left_glass, x, y)
  tab.finger_move(left_glass, x + 26.0, y)
  expect shift_shown(tab) == "2 h later"
  tab.finger_move(left_glass, x + 3.0, y)
  expect shift_shown(tab) == "15 min later"
  tab.finger_up()
  tab.tap(try_button("here"))
  press_along(tab, :finger, [(-2.0, 0.0)])
  tab.tap(keep_button("here"))
  expect tab.value("Work from") == "11:00"
}

test "a slip of one pixel doesn't move hours that overlap sleep" {
  set_time_limit(120s)
  pointer = each(Pointer.all)
  tab = open_page(pointer: pointer)
  enter_hours(tab, "Work", "06:00", "14:00")
  press_along(tab, pointer, [(1.0, 0.0)])
  expect shift_shown(tab) == "usual hours" and totals(tab) == ["2,377 h", "2,086 h"]
}

// Each is one pixel long, so a slip is measured in a straight line.
const directions = [
  (1.0, 0.0), (0.6, 0.8), (0.0, 1.0), (-0.8, 0.6), (-1.0, 0.0), (-0.6, -0.8), (0.0, -1.0),
  (0.8, -0.6),
]

test "no way of reading a day starts, changes or ends a trial" {
  set_time_limit(300s)
  (pointer, slack) = each((Pointer.finger, 8.0), (Pointer.mouse, 3.0))
  tab = open_page(pointer: pointer)

  // Work from 06:00 overlaps sleep, so the least drag there moves it a long way.
  for (start, shift) in [("09:00", "0"), ("09:00", "60"), ("06:00", "0"), ("06:00", "105")] {
    tab.type("Work from", start)
    tab.type("Try a shift", shift)
    always(
      () => tab.value("Try a shift") == shift,
      () => {
        press_along(tab, pointer, directions.map(((x, y)) => (x * slack, y * slack)))
        expect tab.has_text(css("#here .reading"), "Dec")
        point_at_day(tab, "here", 6, 21, hour: 20.0)
        for key in ["down", "pageup", "escape"] { tab.press_in("A day in Lisbon", key) }
      },
    )
  }
}

test "a press that's interrupted doesn't bring back a trial that has ended meanwhile" {
  set_time_limit(120s)
  (tab, other) = (open_page(), open_page())
  tab.type("Try a shift", "60")
  tab.finger_down("A day in Lisbon", 100.0, 100.0)
  other.type("Work to", "16:00")
  if each(false, true) { tab.cancel_touch() } else { tab.press_in("A day in Lisbon", "escape") }
  expect shift_shown(tab) == "usual hours"
}

test "a press that goes any further, in any direction, is a drag" {
  set_time_limit(300s)
  (pointer, distance) = each((Pointer.finger, 8.5), (Pointer.mouse, 3.5))
  tab = open_page(pointer: pointer)
  for (x, y) in directions {
    press_along(tab, pointer, [(x * distance, y * distance), (3.0, 0.0)])
    expect shift_shown(tab) == "15 min later"
    tab.type("Try a shift", "0")
  }
}
