// What a field does with a number or a time that it can't take.
import test_tabs { BrowserTab, css, role }
import ./testing/controls { enter, press_keys, travel }
import ./testing/figures { june_in_tromso, shift_shown, totals }
import ./testing/pointers { Pointer, open_page }

with test_tabs

const message = role(:alert)

data Number { label: Text, rule: Text, ends: List<Text>, wrong: List<Text> }

const numbers = [
  Number {
    label: "Latitude, °N",
    rule: "−90 to 90",
    ends: ["-90", "90"],
    wrong: ["-90.01", "90.01"],
  },
  Number {
    label: "Longitude, °E",
    rule: "−180 to 180",
    ends: ["-180", "180"],
    wrong: ["-180.01", "180.01"],
  },
  Number {
    label: travel,
    rule: "0 to 240 whole minutes",
    ends: ["0", "240"],
    wrong: ["-1", "241", "7.5"],
  },
]

fn open_narrow_with_details(pointer: Pointer) -> BrowserTab {
  tab = open_page(pointer: pointer)
  tab.resize(390, 800)
  pointer.press(tab, css("#there summary"))
  tab
}

fn is_explained_beside(tab: BrowserTab, label: Str) -> Bool {
  if tab.count(message) != 1 or tab.count(css("#notices *")) != 0 { return false }
  (field, box) = (tab.bounding_box(label), tab.bounding_box(message))
  0.0 <= box.y - (field.y + field.height) < 12.0
    and not tab.bounding_boxes(css("input, select, button, label, h3")).any(it => it.overlaps(box))
}

test "each number takes its whole range, and explains anything else beside its field" {
  set_time_limit(300s)
  number = each(numbers)
  tab = open_narrow_with_details(each(Pointer.all))
  expect tab.count(css(":is(#there, #controls) [type=number]")) == numbers.size
  for text in number.ends {
    enter(tab, number.label, text)
    expect tab.count(message) == 0 and tab.value(number.label) == text
  }

  saved = tab.stored(:local, "plan")
  for text in number.wrong + ["", "-", "1e"] {
    enter(tab, number.label, text)
    tab.press("tab")
    expect is_explained_beside(tab, number.label) and tab.has_text(message, number.rule)
    expect tab.stored(:local, "plan") == saved
  }

  enter(open_page(), "Work to", "16:00")
  expect tab.count(message) == 0 and tab.value(number.label) == number.ends[1]
}

test "a latitude that's refused is told its range, until a good one is entered" {
  set_time_limit(120s)
  tab = open_page()
  tab.click(css("#there summary"))
  enter(tab, "Latitude, °N", "95")
  expect tab.texts(css("#there [role=alert]")) == ["Enter a latitude from −90 to 90."]
  expect tab.texts(css("#there .total b")) == ["1,806 h"]
  enter(tab, "Latitude, °N", "60")
  expect tab.count(role(:alert)) == 0 and tab.value("Moving to") == "60.0°N 19.0°E"
}

test "coordinates can reach the pole, and no further" {
  set_time_limit(120s)
  tab = open_page()
  tab.click(css("#there summary"))
  enter(tab, "Latitude, °N", "95")
  expect tab.value("Moving to") == "Tromsø"
  enter(tab, "Latitude, °N", "90")
  expect tab.value("Moving to") == "90.0°N 19.0°E"
  expect tab.texts(css("#there .jar-labels b"))[3..8] == ["0", "0", "0", "0", "0"]
  tab.type("Slide south or north", "-10.5")
  expect tab.value("Moving to") == "10.5°S 19.0°E"
}

test "a commute that's out of range is refused" {
  set_time_limit(120s)
  tab = open_page()
  for wrong in ["-5", "999", ""] {
    enter(tab, travel, wrong)
    expect june_in_tromso(tab) == 278
  }
}

test "a refused commute's message doesn't cover Day by day, and goes when the plan changes" {
  set_time_limit(120s)
  tab = open_page()
  tab.resize(390, 800)
  tab.type(travel, "300")
  tab.click("Some days are different…")
  expect tab.count(css("dialog")) == 1 and tab.count(css("#notices *")) == 0
  tab.click("Done")
  expect tab.texts(role(:alert)) == ["Enter from 0 to 240 whole minutes."]
  tab.click("Friday")
  expect tab.value(travel) == "30" and tab.count(role(:alert)) == 0
}

test "the numbers on the way to a refused one are taken back, but a travel's still end a trial" {
  set_time_limit(120s)
  tab = open_page()
  tab.type("Try a shift", "60")
  tab.click(css("#there summary"))
  press_keys(tab, "Latitude, °N", ["ctrl+a", "6", "9", "5"])
  expect tab.texts(message) == ["Enter a latitude from −90 to 90."]
  expect tab.value("Moving to") == "Tromsø"
  expect shift_shown(tab) == "1 h later" and totals(tab) == ["1,981 h", "1,862 h"]
  press_keys(tab, travel, ["ctrl+a", "3", "0", "0"])
  expect tab.texts(message) == ["Enter from 0 to 240 whole minutes."]
  expect tab.value("Latitude, °N") == "69.65"
  expect shift_shown(tab) == "usual hours" and totals(tab) == ["1,913 h", "1,806 h"]
}

test "a time can be typed a digit at a time, and one that's left half empty changes nothing" {
  set_time_limit(120s)
  tab = open_page()
  press_keys(tab, "Work from", ["1", "0", "3", "0"])
  expect june_in_tromso(tab) == 278 + 33
  tab.press_in("Work to", "backspace")
  tab.focus(travel)
  expect june_in_tromso(tab) == 278 + 33
  expect tab.value("Work to") == "17:00"
}

test "a half-empty time is explained beside its field, without getting in a click's way" {
  set_time_limit(120s)
  pointer = each(Pointer.all)
  tab = open_narrow_with_details(pointer)
  tab.press_in("Work to", "backspace")
  pointer.press(tab, "Some days are different…")
  pointer.press(tab, "Done")
  expect is_explained_beside(tab, "Work to") and tab.value("Work to") == "17:00"
  pointer.press(tab, "Friday")
  expect tab.count(message) == 0
  tab.press_in("Work to", "backspace")
  pointer.press(tab, "Friday")
  expect tab.count(message) == 0 and tab.value("Work to") == "17:00"
}

test "a time that's only half empty while it's being typed isn't refused" {
  set_time_limit(120s)
  tab = open_page()
  press_keys(tab, "Work from", ["backspace", "0", "8", "1", "5"])
  tab.click(css("h1"))
  expect tab.value("Work from") == "08:15" and tab.count(message) == 0
}
