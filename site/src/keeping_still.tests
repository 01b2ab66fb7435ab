// The chart keeps its place on the screen, whatever a trial changes around it.
import test_tabs { BrowserTab, wait }
import ./rules/plan { Plan }
import ./testing/controls { bar, enter_both_sleeps, enter_hours, try_button }
import ./testing/figures { totals }
import ./testing/plans { link_to, night_worker, offer }
import ./testing/pointers { Pointer, open_page }

with test_tabs

fn expect_still_when_pressed(tab: BrowserTab, pointer: Pointer, target: Str) {
  tab.focus(target)
  before = tab.bounding_box(target)
  pointer.press(tab, target)
  wait(1s)  // Any sooner, the next press in this place would be taken for a double one.
  after = tab.bounding_box(target)
  expect after.x.is_near(before.x, 1.0) and after.y.is_near(before.y, 1.0)
}

test "the chart stays put as a trial that crosses midnight begins, changes and ends" {
  set_time_limit(120s)
  (pointer, is_nights) = (each(Pointer.all), each(true, false))
  tab = open_page(pointer: pointer)
  if is_nights {
    enter_hours(tab, "Work", "23:00", "07:00")
    enter_both_sleeps(tab, "11:00", "18:00")
  }

  expect_still_when_pressed(tab, pointer, bar("there", 60))
  expect totals(tab) == if is_nights { ["1,584 h", "1,821 h"] } else { ["1,981 h", "1,862 h"] }
  for shift in [45, 0] {
    expect_still_when_pressed(tab, pointer, bar("there", shift))
    expect tab.value("Try a shift") == "{shift}"
  }
}

// A trial rewords the headline and the other place's panels too. In the tall windows the page is at
// its top, or all in sight, so it has no room to scroll and make up for that.
test "any bar stays put, and so does Try it, in any window and whatever the trial rewords" {
  set_time_limit(600s)
  (pointer, width, height) = each(
    (Pointer.finger, 320, 640),
    (Pointer.finger, 390, 2800),
    (Pointer.mouse, 720, 700),
    (Pointer.mouse, 1100, 3200),
  )

  tab = open_page(pointer: pointer)
  tab.resize(width, height)
  for sent in [Plan.example(), night_worker(), offer()] {
    tab.visit(link_to(sent))
    for (side, shift) in [("there", 60), ("here", 75), ("there", -30), ("here", 0), ("there", 0)] {
      expect_still_when_pressed(tab, pointer, bar(side, shift))
      expect tab.attribute(bar(side, shift), "aria-pressed") == "true"
    }

    for label in ["Try it", "Put it back"] {
      expect tab.texts(try_button("there")) == [label]
      expect_still_when_pressed(tab, pointer, try_button("there"))
    }
  }
}
