import test_tabs { css }
import ../visiting { move_to, open_page }

with test_tabs

test "the headline, the totals and the facts compare the two places" {
  set_time_limit(120s)
  tab = open_page()
  expect tab.texts(css(".headline")) == [
    "Moving from Lisbon to Tromsø would cost you 107 hours of free sun a year. The sun is up for 142 hours longer there, but not when you're free.",
  ]
  expect tab.texts(css(".total b")) == ["1,913 h", "1,806 h"]
  expect tab.texts(css("#here .facts b")) == ["43%", "0 days", "0"]
  expect tab.texts(css("#there .facts b")) == ["39%", "89 days", "48"]
}

test "the headline and the facts follow a shift that's being tried" {
  set_time_limit(120s)
  tab = open_page()
  tab.type("Try a shift", "120")
  expect tab.has_text(css(".headline"), "would cost you 145 hours")
  expect tab.texts(css("#here .facts b")) == ["47%", "0 days", "0"]
  expect tab.texts(css("#there .facts b")) == ["42%", "56 days", "48"]
}

test "in Oslo every weekend has sun, so no more than five days in a row have none" {
  set_time_limit(120s)
  tab = open_page()
  move_to(tab, "Oslo")
  expect tab.texts(css("#there .facts b"))[2] == "5"
}

test "a run of sunless days goes by next year's weekdays, and by the shift that's being tried" {
  set_time_limit(120s)
  tab = open_page()
  move_to(tab, "Longyearbyen")

  // This runs from Monday 25 October 2027 to Friday 18 February 2028. With free noons, only the
  // polar night is left.
  expect tab.texts(css("#there .facts b"))[2] == "117"
  tab.type("Later by up to", "4 h")
  tab.type("Try a shift", "240")
  expect tab.texts(css("#there .facts b"))[2] == "112"
}
