import test_tabs { BrowserTab, css, role, wait }
import ../testing/pointers { open_page }

with test_tabs

test "the table accounts for each month's minutes, with the hours that the clocks move" {
  set_time_limit(120s)
  tab = open_page()
  rows = tab.texts(css("tbody tr"))
  expect rows[5] == "June 244 h 00 min 198 h 00 min 278 h 00 min 0 h 00 min 720 h"
  expect rows[11] == "December 251 h 00 min 207 h 00 min 0 h 00 min 286 h 00 min 744 h"
  expect rows[2].ends_with(" 743 h") and rows[9].ends_with(" 745 h")

  // This line was counted apart too, but with the page's formulas. NOAA's give 8 minutes less sun.
  expect rows[12]
    == "Whole year 2,971 h 00 min 2,349 h 00 min 1,806 h 03 min 1,633 h 57 min 8,760 h"
  tab.click(role(:tab, "Lisbon"))
  expect tab.texts(css("tbody tr"))[11].starts_with("December 251 h 00 min 207 h 00 min 86 h")
  tab.type("Try a shift", "60")
  expect tab.texts(css("tbody tr"))[11].starts_with("December 251 h 00 min 207 h 00 min 109 h")
}

test "the page follows the calendar into a leap year" {
  set_time_limit(120s)
  tab = open_page()
  wait(24h * 366)
  tab.reload()
  expect tab.has_text(css("main > header"), "The sun of 2028,")
  rows = tab.texts(css("tbody tr"))

  // 2028 has 260 workdays and 106 days off, and ends an hour into a Sunday night's sleep.
  expect rows[1].ends_with(" 696 h") and rows[12].ends_with(" 8,784 h")
  expect rows[12].starts_with("Whole year 2,982 h 00 min 2,340 h 00 min")
}

test "a month's bar is split as its figures are" {
  set_time_limit(120s)
  tab = open_page()
  june = "tbody tr:nth-child(6)"
  whole = tab.bounding_box(css("{june} .shares")).width
  for (part, hours) in [("asleep", 244.0), ("busy", 198.0), ("sunny", 278.0)] {
    expect tab.bounding_box(css("{june} .spent-{part}")).width.is_near(whole * hours / 720.0, 0.5)
  }
}

fn is_in_sight(tab: BrowserTab, cell: Str, width: Int) -> Bool {
  box = tab.bounding_box(css("td", text: cell))
  0.0 <= box.x and box.x + box.width <= F64(width)
}

test "a phone shows a month's free daylight without scrolling sideways" {
  set_time_limit(120s)
  tab = open_page(pointer: :finger)
  expect is_in_sight(tab, "19 h 28 min", 390)
}

test "at any width, free daylight is in sight, and each figure can be reached under its heading" {
  set_time_limit(300s)
  tab = open_page()
  january = [
    ("Month", "January"),
    ("Asleep", "253 h 00 min"),
    ("Busy", "189 h 00 min"),
    ("Free in daylight", "19 h 28 min"),
    ("Free in darkness", "282 h 32 min"),
    ("In all", "744 h"),
  ]

  for width in [320, 390, 480, 600, 703, 704, 1055, 1056, 1400] {
    tab.resize(width, 800)
    (headings, cells) = (tab.texts(css("thead th")), tab.texts(css("tbody tr:first-child > *")))
    for (heading, figure) in january {
      expect headings.find(heading) is some(column) and cells[column] == figure
    }

    for text in ["January", "19 h 28 min", "1,806 h 03 min"] {
      expect is_in_sight(tab, text, width)
    }

    expect not tab.overflows_horizontally(css("html"))
  }

  tab.resize(390, 800)
  tab.scroll_by(css("td", text: "January"), 1000.0, 0.0)
  expect is_in_sight(tab, "January", 390) and is_in_sight(tab, "8,760 h", 390)
}
