// The page's controls, and the steps that use them. A `side` is "here" or "there".
import test_tabs { BrowserTab, css }
import ./pointers { Pointer }

pub const travel = "Minutes' travel each way"
pub const week_switch = "My week would be different there"

// This says "Try it", or "Put it back" while the suggestion is being tried.
pub fn try_button(side: Str) -> Text { css("#{side} .verdict button") }

pub fn keep_button(side: Str) -> Text {
  css("#{side} .suggestion button", text: "Make these my hours")
}

// The chart has a bar for each quarter of an hour, and its 17th is the usual hours.
pub fn bar(side: Str, shift: Int) -> Text {
  css("#{side} .chart button:nth-child({17 + shift / 15})")
}

pub fn enter(tab: BrowserTab, field: Str, text: Str) {
  tab.type(field, text)
  tab.press("enter")
}

// Presses these keys in a field, and leaves the focus there.
pub fn press_keys(tab: BrowserTab, field: Str, keys: [Text]) {
  tab.focus(field)
  for key in keys { tab.press(key) }
}

pub fn enter_hours(tab: BrowserTab, name: Str, from: Str, to: Str) {
  enter(tab, "{name} from", from)
  enter(tab, "{name} to", to)
}

pub fn enter_both_sleeps(tab: BrowserTab, from: Str, to: Str) {
  for day in ["a workday", "a day off"] { enter_hours(tab, "Sleep before {day}", from, to) }
}

pub fn move_to(tab: BrowserTab, city: Str) { enter(tab, "Moving to", city) }

pub fn edit_week_in(tab: BrowserTab, place: Str) {
  tab.click(css("#controls [role=tab]", text: place))
}

pub fn try_suggestion(tab: BrowserTab, side: Str) { tab.click(try_button(side)) }

// Presses "Copy a link", and returns an address that a tab can visit.
pub fn take_link(tab: BrowserTab, pointer: Pointer = :mouse) -> Text {
  pointer.press(tab, "Copy a link")
  "/?{(tab.copied() else "").cut('?').1 else ""}"
}

// On a phone, the link down to the hours adds to the history. So after this, Back and Forward go
// between the linked plan and one's own without loading the page.
pub fn leave_link_by(tab: BrowserTab, button: Str) {
  tab.resize(390, 800)
  tab.click("Set your own hours")
  tab.click(button)
}
