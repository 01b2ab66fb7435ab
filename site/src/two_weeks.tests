// A week for each place, each with its own figures, advice and trial.
import test_tabs { BrowserTab, css }
import ./visiting { june_in_tromso, link_to, offer, open_page, shutter_at, spot, suggested, totals }

with test_tabs

// The shift that each place's chart marks as shown.
fn tried(tab: BrowserTab) -> List<Text> {
  ["here", "there"].map(side => tab.name_of(css("#{side} .chart [aria-pressed=true]")).cut(':').0)
}

fn try_suggestion(tab: BrowserTab, side: Str) { tab.click(css("#{side} .verdict button")) }

test "each place's figures, blind, reading and table go by its own week" {
  set_time_limit(120s)
  tab = open_page(address: link_to(offer()))
  expect totals(tab) == ["1,913 h", "2,081 h"] and june_in_tromso(tab) == 311
  hours = [8.1, 11.75, 16.5]
  expect hours.map(hour => shutter_at(tab, 9, 15, hour)) == ["open", "work", "work"]
  expect hours.map(hour => shutter_at(tab, 9, 15, hour, side: "there")) == ["work", "open", "open"]

  // Each of 261 workdays has 7 hours' work and half an hour's travel.
  expect tab.texts(css("tbody tr:last-child > *"))[3] == "1,957 h 30 min"

  // That leaves 8 and a half of a June Wednesday's 16 waking hours.
  (x, y) = spot(tab, "there", 6, 16, 12.0)
  tab.point_at(css("#there .hourglass"), x, y)
  expect tab.has_text(css("#there .reading"), "Wed 16 Jun · 8 h 30 min of free sun")
  expect tab.has_text(css("#here .reading"), "Wed 16 Jun · 5 h 3 min of free sun")
}

test "each place is told its own start, and Try it moves that place alone" {
  set_time_limit(120s)
  tab = open_page(address: link_to(offer()))
  expect suggested(tab) == ["Start 2 h later, at 11:00.", "Start 2 h later, at 10:00."]
  try_suggestion(tab, "there")
  expect totals(tab) == ["1,913 h", "2,122 h"]
  expect tab.texts(css(".verdict button")) == ["Try it", "Put it back"]
  try_suggestion(tab, "here")
  expect totals(tab) == ["2,095 h", "2,122 h"]
  try_suggestion(tab, "there")
  expect totals(tab) == ["2,095 h", "2,081 h"]
}

test "a chart and a drag move their own place alone, as far as its own sleep allows" {
  set_time_limit(120s)
  tab = open_page(address: link_to(offer()))
  tab.click(css("#there .chart button:nth-child(19)"))
  tab.click(css("#here .chart button:nth-child(21)"))
  expect tried(tab) == ["1 h later", "30 min later"]
  drags: List<(Text, List<Text>)> = [
    ("there", ["1 h later", "45 min earlier"]),
    ("here", ["1 h 30 min earlier", "30 min later"]),
  ]

  for (side, dragged) in drags {
    (start, end) = (spot(tab, side, 9, 15, 12.0), spot(tab, side, 9, 15, 6.0))
    tab.point_at(css("#{side} .hourglass"), start.0, start.1)
    tab.pointer_down()
    tab.point_at(css("#{side} .hourglass"), end.0, end.1)
    expect tried(tab) == dragged
    tab.press("escape")
    tab.pointer_up()
    expect tried(tab) == ["1 h later", "30 min later"]
  }
}
