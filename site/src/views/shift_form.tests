import test_tabs
import ../rules/advice { Limits }
import ../rules/plan { Plan }
import ../rules/schedule { Hours }
import ../testing/controls { enter }
import ../testing/plans { link_to }
import ../testing/pointers { open_page }

with test_tabs

test "the left key goes back to usual hours that overlap sleep" {
  set_time_limit(120s)
  tab = open_page()
  enter(tab, "Sleep before a workday to", "09:30")
  tab.press_in("Try a shift", "right")
  expect tab.value("Try a shift") == "60"
  tab.press("left")
  expect tab.value("Try a shift") == "0"
}

test "the arrow keys go through the usual hours and every possible shift, and stop at the ends" {
  set_time_limit(300s)

  // Half an hour's work begins at noon, and half an hour's nap is before it, on it or after it.
  cases: List<(Int, List<Int>)> = [
    (690, [-60, 0, 15, 30, 45, 60]),
    (705, [-60, -45, 0, 15, 30, 45, 60]),
    (720, [-60, -45, -30, 0, 30, 45, 60]),
    (750, [-60, -45, -30, -15, 0, 60]),
    (780, [-60, -45, -30, -15, 0, 15, 30]),
  ]

  (nap, stops) = each(cases)
  var napper = Plan { ..Plan.example(), limits: Limits { earlier: 60, later: 60 } }
  napper.schedule.work = Hours { from: 720, to: 750 }
  napper.schedule.commute = 0
  napper.schedule.workday_sleep = Hours { from: nap, to: nap + 30 }
  tab = open_page(address: link_to(napper))
  tab.press_in("Try a shift", "home")
  for (keys, expected) in [(["right", "up"], stops), (["left", "down"], stops.reversed())] {
    for i, stop in expected {
      expect tab.value("Try a shift") == "{stop}"
      tab.press(keys[i % 2])
    }
  }

  expect tab.value("Try a shift") == "-60"
}
