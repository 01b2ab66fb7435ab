import test_tabs { BrowserTab, TestColor, css, wait }
import ../testing/controls { move_to, try_suggestion }
import ../testing/pictures { is_golden, shutter_at, spot }
import ../testing/pointers { open_page }

with test_tabs

test "Lisbon's glass is gold from sunrise to sunset, by its own clocks" {
  set_time_limit(120s)
  tab = open_page()

  // The sun is up from 07:51 to 17:18 at midwinter, and from 06:12 to 21:05 at midsummer.
  expect [7.6, 8.1, 17.1, 17.5].map(hour => is_golden(tab, "here", 12, 21, hour))
    == [false, true, true, false]
  expect [6.0, 6.4, 20.9, 21.3].map(hour => is_golden(tab, "here", 6, 21, hour))
    == [false, true, true, false]
}

test "Tromsø's glass has no gold at a midwinter noon, and has it at a midsummer midnight" {
  set_time_limit(120s)
  tab = open_page()
  tab.resize(900, 1100, pixel_ratio: 2.0)
  wait(100ms)
  expect not is_golden(tab, "there", 12, 21, 11.7)
  expect is_golden(tab, "there", 6, 21, 0.7) and is_golden(tab, "there", 6, 21, 23.8)
}

test "the shutters cover sleep, work and the commute, and leave a weekend open" {
  set_time_limit(120s)
  tab = open_page()
  wednesday = [6.8, 7.2, 8.3, 8.7, 17.3, 17.7, 22.8, 23.2].map(hour => shutter_at(tab, 9, 15, hour))
  expect wednesday == ["sleep", "open", "open", "work", "work", "open", "open", "sleep"]
  expect [8.2, 12.0].map(hour => shutter_at(tab, 9, 18, hour)) == ["sleep", "open"]
}

test "each jar is labeled with its month's hours" {
  set_time_limit(120s)
  tab = open_page()
  expect tab.texts(css("#there .jar-labels li")).join(", ")
    == "Jul 293, Aug 247, Sep 159, Oct 97, Nov 28, Dec 0, Jan 19, Feb 64, Mar 122, Apr 206, May 293, Jun 278"
  expect tab.texts(css("#here .jar-labels li"))[4..7] == ["Nov 98", "Dec 87", "Jan 109"]
}

fn jar_color(tab: BrowserTab, side: Str, jar: Int, level: F64) -> TestColor {
  box = tab.bounding_box(css("#{side} .jars"))
  x = 34.0 + (box.width - 44.0) * (F64(jar) + 0.5) / 12.0
  tab.color_at(css("#{side} .jars"), x, box.height - 2.0 - 64.0 * level)
}

fn is_filled(tab: BrowserTab, side: Str, jar: Int, level: F64) -> Bool {
  jar_color(tab, side, jar, level).a == 255
}

test "each jar is filled in proportion to its hours" {
  set_time_limit(120s)

  // A jar holds 297 hours. Lisbon's December has 87, and Tromsø's September has 159.
  tab = open_page()
  expect is_filled(tab, "here", 5, 0.26) and not is_filled(tab, "here", 5, 0.33)
  expect is_filled(tab, "there", 2, 0.5) and not is_filled(tab, "there", 2, 0.57)
  expect not is_filled(tab, "there", 5, 0.03)
}

test "the jars start empty, and the light pours into them" {
  set_time_limit(120s)
  tab = open_page(is_still: false)
  expect not is_filled(tab, "there", 11, 0.1)
  tab.set_frame_rate(10)
  wait(5s)
  expect is_filled(tab, "there", 11, 0.9)
}

test "the jars are emptied for another pour, or for another city" {
  set_time_limit(120s)
  tab = open_page(is_still: false)
  tab.set_frame_rate(10)
  wait(3s)
  expect is_filled(tab, "here", 0, 0.5) and is_filled(tab, "there", 0, 0.5)
  tab.click("Pour Lisbon again")
  move_to(tab, "Oslo")
  expect not is_filled(tab, "here", 0, 0.5) and not is_filled(tab, "there", 0, 0.5)
}

test "a shift that's tried raises a jar above a mark at its usual level" {
  set_time_limit(120s)
  tab = open_page()
  try_suggestion(tab, "here")

  // Lisbon's December gains two hours on each of 23 workdays, so it goes from 87 to 133.
  expect is_filled(tab, "here", 5, 0.41) and not is_filled(tab, "here", 5, 0.48)
  expect jar_color(tab, "here", 5, 87.0 / 297.0).g < 120 < jar_color(tab, "here", 5, 0.36).g
}

fn has_rim(tab: BrowserTab, side: Str, hour: F64, month: Int = 12, day: Int = 21) -> Bool {
  (x, y) = spot(tab, side, month, day, hour)
  tab.color_at(css("#{side} .rim"), x, y).a > 0
}

test "the rim follows midwinter's sunrise and sunset, and doesn't cross the polar night" {
  set_time_limit(120s)
  tab = open_page()
  expect [7.85, 12.0, 17.3].map(hour => has_rim(tab, "here", hour)) == [true, false, true]
  expect not [11.2, 11.4, 11.6, 11.8, 12.0].any(hour => has_rim(tab, "there", hour))
}

test "the rim doesn't cut across noon when a sunset passes midnight" {
  set_time_limit(120s)
  tab = open_page()

  // Tromsø's first sunsets after the midnight sun come just after midnight, and then just before.
  for day in 24..=31 { expect not has_rim(tab, "there", 12.0, month: 7, day: day) }
}
