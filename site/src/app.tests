import test_tabs { css, wait }
import ./visiting { open_page }

with test_tabs

test "the page opens on an example" {
  set_time_limit(120s)
  tab = open_page()
  expect tab.name_of(css("#there .hourglass [role=img]")) == "A year of daylight in Tromsø"
}

test "the page fits a phone, where a link leads down to the hours" {
  set_time_limit(120s)
  tab = open_page()
  tab.resize(340, 700)
  tab.click(css("#here summary"))
  expect not tab.overflows_horizontally(css("html"))
  expect tab.texts(css("thead th")).size == tab.texts(css("tbody tr:first-child > *")).size
  tab.click("Set your own hours")
  wait(1s)
  expect tab.bounding_box("Work from").y < 700.0
}

test "the hourglasses stay put while a shift is tried" {
  set_time_limit(120s)
  tab = open_page()
  before = tab.bounding_box(css("#here .hourglass"))
  tab.type("Try a shift", "-75")
  expect tab.bounding_box(css("#here .hourglass")) == before
}

test "clicking and typing at random breaks nothing" {
  set_time_limit(300s)
  open_page().run_random_steps(40)
}
