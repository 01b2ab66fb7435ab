// Pressing a button straight after typing in a field, with no Enter or Tab between.
import test_tabs { BrowserTab, css, role }
import ./rules/plan { Plan }
import ./rules/schedule { Hours }
import ./testing/controls { enter, keep_button, press_keys, take_link, travel, try_button }
import ./testing/figures { hours_shown, totals, warnings }
import ./testing/plans { link_to }
import ./testing/pointers { Pointer, open_page }

with test_tabs

// A laptop's window is short, so the form scrolls.
fn open_on_laptop_or_phone(pointer: Pointer) -> BrowserTab {
  tab = open_page(pointer: pointer)
  if pointer == :mouse { tab.resize(1280, 720) }
  tab
}

test "a button works at the first press after a travel time that brings up a warning" {
  set_time_limit(300s)
  (pointer, button) = (each(Pointer.all), each("Copy a link", "Best in winter", "Start over"))
  tab = open_on_laptop_or_phone(pointer)
  enter(tab, "Work from", "08:00")
  tab.type(travel, "75")
  if button == "Copy a link" {
    tab.visit(take_link(tab, pointer: pointer))
    expect tab.is_visible("Go to my own plan")
  } else {
    pointer.press(tab, button)
  }

  if button == "Start over" {
    expect totals(tab) == ["1,913 h", "1,806 h"] and tab.value(travel) == "30"
    expect tab.is_disabled("Start over")
    return
  }

  if button == "Best in winter" { expect tab.attribute(button, "aria-pressed") == "true" }
  expect tab.value(travel) == "75" and totals(tab) == ["1,453 h", "1,448 h"]
  expect tab.has_text(warnings, "overlaps sleep")
}

// Its break and its travel only just fit, so most changes bring up a warning.
fn tight_plan() -> Plan {
  var tight = Plan.example()
  tight.schedule.work = Hours { from: 7 * 60 + 30, to: 17 * 60 }
  tight.schedule.usual_break = Hours { from: 8 * 60, to: 16 * 60 }
  tight
}

data Typing { field: Text, keys: List<Text>, does_count: Bool }

// Each time is typed over, left half empty, and given an hour of 0, which a 12-hour clock only
// completes as its field is left.
fn times(fields: [Text]) -> List<Typing> {
  fields.flat_map(field => [
    Typing { field, keys: ["6"], does_count: true },
    Typing { field, keys: ["backspace"], does_count: false },
    Typing { field, keys: ["0"], does_count: true },
  ])
}

fn texts(field: Str, good: Str?, refused: Str) -> List<Typing> {
  [good, refused].filter_map(text => text).map(text => Typing {
    field,
    keys: ["ctrl+a"] + text.split(' ').list().map(key => Text(key)),
    does_count: text == good,
  })
}

test "after any typing, the first press copies the plan that a second would" {
  set_time_limit(600s)
  pointer = each(Pointer.all)
  tab = open_on_laptop_or_phone(pointer)
  typings = times(["Work from", "Break to", "Sleep before a workday to"])
    + texts(travel, "7 5", "9 9 9")
    + texts("Latitude, °N", "- 5 . 5", "9 5")
    + texts("Longitude, °E", "- 7 5", "1 8 1")
    + texts("Moving to", none, "o s l")

  for typing in typings {
    tab.visit(link_to(tight_plan()))
    pointer.press(tab, css("#there summary"))
    press_keys(tab, typing.field, typing.keys)
    tab.set_clipboard("")
    first = take_link(tab, pointer: pointer)
    second = take_link(tab, pointer: pointer)
    expect first == second and (first != link_to(tight_plan())) == typing.does_count
  }
}

test "after any typing in Day by day, the first press of Done closes it" {
  set_time_limit(600s)
  pointer = each(Pointer.all)
  tab = open_on_laptop_or_phone(pointer)
  for typing in times(["Monday's work from", "Friday's break to"]) {
    tab.visit(link_to(tight_plan()))
    pointer.press(tab, "Some days are different…")
    press_keys(tab, typing.field, typing.keys)
    pointer.press(tab, "Done")
    expect tab.count(css("dialog")) == 0
    expect tab.is_visible("Some days are different…") != typing.does_count
  }
}

test "the buttons are ready for a number before its field is left" {
  set_time_limit(300s)
  pointer = each(Pointer.all)
  tab = open_on_laptop_or_phone(pointer)
  tab.type(travel, "45")
  expect tab.is_enabled("Start over")
  pointer.press(tab, "Start over")
  expect tab.value(travel) == "30" and totals(tab) == ["1,913 h", "1,806 h"]

  // This travel would end in bed if work were any more than 1 h 30 min later.
  enter(tab, "Sleep before a workday from", "20:00")
  tab.type(travel, "90")
  expect tab.texts(css("#here .verdict strong")) == ["Start 1 h 30 min later, at 10:30."]
  pointer.press(tab, try_button("here"))
  expect tab.value("Try a shift") == "90"
}

test "Try it tries the shift that's suggested for an hour of 0, which the same press completes" {
  set_time_limit(120s)
  pointer = each(Pointer.all)
  tab = open_on_laptop_or_phone(pointer)
  tab.type("Later by up to", "Not at all")
  expect tab.texts(css("#here .verdict strong")) == ["Start 1 h 30 min earlier, at 07:30."]
  press_keys(tab, "Sleep before a workday to", ["0"])
  pointer.press(tab, try_button("here"))
  expect tab.texts(css("#here .verdict strong")) == ["Start 2 h earlier, at 07:00."]
  expect tab.value("Try a shift") == "-120"
}

test "a press tries nothing if the hour that it completes leaves no shift to try" {
  set_time_limit(120s)
  pointer = each(Pointer.all)
  tab = open_on_laptop_or_phone(pointer)
  press_keys(tab, "Work from", ["0"])
  pointer.press(tab, each(try_button("here"), css("#here .chart .best")))
  expect tab.has_text(css("#here .suggestion"), "No quarter-hour shift within your limits")
  expect tab.value("Work from") == "00:00" and tab.value("Try a shift") == "0"
}

test "one press keeps a shift while a time is half empty, and leaves no message" {
  set_time_limit(120s)
  pointer = each(Pointer.all)
  tab = open_on_laptop_or_phone(pointer)
  tab.type("Try a shift", "60")
  press_keys(tab, "Work to", ["backspace"])
  pointer.press(tab, keep_button("here"))
  expect hours_shown(tab, "Work") == "10:00 to 18:00" and totals(tab) == ["1,981 h", "1,862 h"]
  expect tab.count(role(:alert)) == 0
}
