// What any field that's typed in does with an entry that it can't take.
import test_tabs { BrowserTab, css, role }
import ./testing/controls { enter, travel }
import ./testing/pointers { Pointer, open_page }

with test_tabs

const message = role(:alert)

data Number { label: Text, rule: Text, ends: List<Text>, wrong: List<Text> }

const numbers = [
  Number {
    label: "Latitude, °N",
    rule: "−90 to 90",
    ends: ["-90", "90"],
    wrong: ["-90.01", "90.01"],
  },
  Number {
    label: "Longitude, °E",
    rule: "−180 to 180",
    ends: ["-180", "180"],
    wrong: ["-180.01", "180.01"],
  },
  Number {
    label: travel,
    rule: "0 to 240 whole minutes",
    ends: ["0", "240"],
    wrong: ["-1", "241", "7.5"],
  },
]

fn open_narrow_with_details(pointer: Pointer) -> BrowserTab {
  tab = open_page(pointer: pointer)
  tab.resize(390, 800)
  pointer.press(tab, css("#there summary"))
  tab
}

fn is_explained_beside(tab: BrowserTab, label: Str) -> Bool {
  if tab.count(message) != 1 or tab.count(css("#notices *")) != 0 { return false }
  (field, box) = (tab.bounding_box(label), tab.bounding_box(message))
  0.0 <= box.y - (field.y + field.height) < 12.0
    and not tab.bounding_boxes(css("input, select, button, label, h3")).any(it => it.overlaps(box))
}

test "each number takes its whole range, and explains anything else beside its field" {
  set_time_limit(300s)
  number = each(numbers)
  tab = open_narrow_with_details(each(Pointer.all))
  expect tab.count(css(":is(#there, #controls) [type=number]")) == numbers.size
  for text in number.ends {
    enter(tab, number.label, text)
    expect tab.count(message) == 0 and tab.value(number.label) == text
  }

  saved = tab.stored(:local, "plan")
  for text in number.wrong + ["", "-", "1e"] {
    enter(tab, number.label, text)
    tab.press("tab")
    expect is_explained_beside(tab, number.label) and tab.has_text(message, number.rule)
    expect tab.stored(:local, "plan") == saved
  }

  enter(open_page(), "Work to", "16:00")
  expect tab.count(message) == 0 and tab.value(number.label) == number.ends[1]
}

test "a half-empty time is explained beside its field, without getting in a click's way" {
  set_time_limit(120s)
  pointer = each(Pointer.all)
  tab = open_narrow_with_details(pointer)
  tab.press_in("Work to", "backspace")
  pointer.press(tab, "Some days are different…")
  pointer.press(tab, "Done")
  expect is_explained_beside(tab, "Work to") and tab.value("Work to") == "17:00"
  pointer.press(tab, "Friday")
  expect tab.count(message) == 0
  tab.press_in("Work to", "backspace")
  pointer.press(tab, "Friday")
  expect tab.count(message) == 0 and tab.value("Work to") == "17:00"
}

test "a time that's only half empty while it's being typed isn't refused" {
  set_time_limit(120s)
  tab = open_page()
  tab.focus("Work from")
  for key in ["backspace", "0", "8", "1", "5"] { tab.press(key) }
  tab.click(css("h1"))
  expect tab.value("Work from") == "08:15" and tab.count(message) == 0
}
