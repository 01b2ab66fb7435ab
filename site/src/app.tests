import test_tabs { css }
import ./visiting { open_page }

with test_tabs

test "the page opens on an example" {
  set_time_limit(120s)
  tab = open_page()
  expect tab.name_of(css("#there .hourglass [role=img]")) == "A year of daylight in Tromsø"
}
