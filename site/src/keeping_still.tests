// The chart keeps its place on the screen, whatever a trial changes around it.
import test_tabs { BrowserTab, css, wait }
import ./rules/plan { Plan }
import ./visiting {
  enter_both_sleeps, enter_hours, link_to, night_worker, offer, open_on_touch_screen, open_page,
  totals,
}

with test_tabs

fn bar(side: Str, shift: Int) -> Text { css("#bar-{side}-{16 + shift / 15}") }

fn expect_still_when_pressed(tab: BrowserTab, is_phone: Bool, target: Str) {
  tab.focus(target)
  before = tab.bounding_box(target)
  if is_phone { tab.tap(target) } else { tab.click(target) }
  wait(1s)  // Any sooner, the next press in this place would be taken for a double one.
  after = tab.bounding_box(target)
  expect after.x.is_near(before.x, 1.0) and after.y.is_near(before.y, 1.0)
}

test "the chart stays put as a trial that crosses midnight begins, changes and ends" {
  set_time_limit(120s)
  (is_phone, is_nights) = (each(false, true), each(true, false))
  tab = if is_phone { open_on_touch_screen() } else { open_page() }
  if is_nights {
    enter_hours(tab, "Work", "23:00", "07:00")
    enter_both_sleeps(tab, "11:00", "18:00")
  }

  expect_still_when_pressed(tab, is_phone, bar("there", 60))
  expect totals(tab) == if is_nights { ["1,584 h", "1,821 h"] } else { ["1,981 h", "1,862 h"] }
  for shift in [45, 0] {
    expect_still_when_pressed(tab, is_phone, bar("there", shift))
    expect tab.value("Try a shift") == "{shift}"
  }
}

// A trial rewords the headline and the other place's panels too. In the tall windows the page is at
// its top, or all in sight, so it has no room to scroll and make up for that.
test "any bar stays put, and so does Try it, in any window and whatever the trial rewords" {
  set_time_limit(600s)
  (is_phone, width, height) =
    each((true, 320, 640), (true, 390, 2800), (false, 720, 700), (false, 1100, 3200))

  tab = if is_phone { open_on_touch_screen() } else { open_page() }
  tab.resize(width, height)
  for sent in [Plan.example(), night_worker(), offer()] {
    tab.visit(link_to(sent))
    for (side, shift) in [("there", 60), ("here", 75), ("there", -30), ("here", 0), ("there", 0)] {
      expect_still_when_pressed(tab, is_phone, bar(side, shift))
      expect tab.attribute(bar(side, shift), "aria-pressed") == "true"
    }

    for label in ["Try it", "Put it back"] {
      expect tab.texts(css("#there .verdict button")) == [label]
      expect_still_when_pressed(tab, is_phone, css("#there .verdict button"))
    }
  }
}
