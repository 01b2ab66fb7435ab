import test_tabs { css, wait }
import ../visiting { is_golden, open_page, shutter_at }

with test_tabs

test "Lisbon's glass is gold from sunrise to sunset, by its own clocks" {
  tab = open_page()

  // The sun is up from 07:51 to 17:18 at midwinter, and from 06:12 to 21:05 at midsummer.
  expect [7.6, 8.1, 17.1, 17.5].map(hour => is_golden(tab, "here", 12, 21, hour))
    == [false, true, true, false]
  expect [6.0, 6.4, 20.9, 21.3].map(hour => is_golden(tab, "here", 6, 21, hour))
    == [false, true, true, false]
}

test "Tromsø's glass has no gold at a midwinter noon, and has it at a midsummer midnight" {
  tab = open_page()
  tab.resize(900, 1100, pixel_ratio: 2.0)
  wait(100ms)
  expect not is_golden(tab, "there", 12, 21, 11.7)
  expect is_golden(tab, "there", 6, 21, 0.7) and is_golden(tab, "there", 6, 21, 23.8)
}

test "the shutters cover sleep, work and the commute, and leave a weekend open" {
  tab = open_page()
  wednesday = [6.8, 7.2, 8.3, 8.7, 17.3, 17.7, 22.8, 23.2].map(hour => shutter_at(tab, 9, 15, hour))
  expect wednesday == ["sleep", "open", "open", "work", "work", "open", "open", "sleep"]
  expect [8.2, 12.0].map(hour => shutter_at(tab, 9, 18, hour)) == ["sleep", "open"]
}
