// Things keep their places on the screen, whatever a trial changes around them.
import test_tabs { BrowserTab, css, wait }
import ../rules/plan { Plan }
import ../testing/controls { bar, enter_both_sleeps, enter_hours, keep_button, try_button }
import ../testing/figures { totals }
import ../testing/plans { link_to, night_worker, offer }
import ../testing/pointers { Pointer, open_page }

with test_tabs

test "the hourglasses stay put while a shift is tried" {
  set_time_limit(120s)
  tab = open_page()
  before = tab.bounding_box(css("#here .hourglass"))
  tab.type("Try a shift", "-75")
  expect tab.bounding_box(css("#here .hourglass")) == before
}

test "with two weeks, the hourglasses stay put while both shifts are named" {
  set_time_limit(120s)
  tab = open_page(address: link_to(offer()))
  tab.resize(each(1400, 1100, 800), 1400)
  before = tab.bounding_box(css(".headline")).height
  for side in ["here", "there"] { tab.click(bar(side, 105)) }
  expect tab.has_text(
    css(".headline span.muted"),
    "1 h 45 min later in Lisbon and 1 h 45 min later in Tromsø",
  )
  expect tab.bounding_box(css(".headline")).height == before
}

test "Make these my hours fits a phone, and moves nothing as it comes" {
  set_time_limit(120s)
  tab = open_page()
  tab.resize(each(340, 390), 700)
  height = tab.bounding_box(css("#here .suggestion")).height
  tab.type("Try a shift", "-75")
  (row, button) = (tab.bounding_box(css("#here .keep")), tab.bounding_box(keep_button("here")))
  expect row.x <= button.x and button.x + button.width <= row.x + row.width
  expect tab.bounding_box(css("#here .suggestion")).height == height
  expect not tab.overflows_horizontally(css("html"))
}

fn expect_still_when_pressed(tab: BrowserTab, pointer: Pointer, target: Str) {
  tab.focus(target)
  before = tab.bounding_box(target)
  pointer.press(tab, target)
  wait(1s)  // Any sooner, the next press in this place would be taken for a double one.
  after = tab.bounding_box(target)
  expect after.x.is_near(before.x, 1.0) and after.y.is_near(before.y, 1.0)
}

test "the chart stays put as a trial that crosses midnight begins, changes and ends" {
  set_time_limit(120s)
  (pointer, is_nights) = (each(Pointer.all), each(true, false))
  tab = open_page(pointer: pointer)
  if is_nights {
    enter_hours(tab, "Work", "23:00", "07:00")
    enter_both_sleeps(tab, "11:00", "18:00")
  }

  expect_still_when_pressed(tab, pointer, bar("there", 60))
  expect totals(tab) == if is_nights { ["1,584 h", "1,821 h"] } else { ["1,981 h", "1,862 h"] }
  for shift in [45, 0] {
    expect_still_when_pressed(tab, pointer, bar("there", shift))
    expect tab.value("Try a shift") == "{shift}"
  }
}

// A trial rewords the headline and the other place's panels too. In the tall windows the page is at
// its top, or all in sight, so it has no room to scroll and make up for that.
test "any bar stays put, and so does Try it, in any window and whatever the trial rewords" {
  set_time_limit(600s)
  (pointer, width, height) = each(
    (Pointer.finger, 320, 640),
    (Pointer.finger, 390, 2800),
    (Pointer.mouse, 720, 700),
    (Pointer.mouse, 1100, 3200),
  )

  tab = open_page(pointer: pointer)
  tab.resize(width, height)
  for sent in [Plan.example(), night_worker(), offer()] {
    tab.visit(link_to(sent))
    for (side, shift) in [("there", 60), ("here", 75), ("there", -30), ("here", 0), ("there", 0)] {
      expect_still_when_pressed(tab, pointer, bar(side, shift))
      expect tab.attribute(bar(side, shift), "aria-pressed") == "true"
    }

    for label in ["Try it", "Put it back"] {
      expect tab.texts(try_button("there")) == [label]
      expect_still_when_pressed(tab, pointer, try_button("there"))
    }
  }
}

test "the room that held a bar still is given back once its shift is kept" {
  set_time_limit(120s)
  tab = open_page(pointer: :finger)
  tab.resize(390, 2800)
  title = tab.bounding_box(css("h1"))
  tab.tap(bar("there", 60))
  expect tab.bounding_box(css("h1")) != title
  tab.tap(keep_button("there"))
  expect totals(tab) == ["1,981 h", "1,862 h"] and tab.bounding_box(css("h1")) == title
}
