// Pressing a button straight after typing in a field, with no Enter or Tab between.
import test_tabs { BrowserTab, css }
import ./visiting { enter, open_on_touch_screen, open_page, totals }

with test_tabs

const travel = "Minutes' travel each way"

data Device { tab: BrowserTab, is_phone: Bool }

fn open_each_device() -> Device {
  is_phone = each(false, true)
  tab = if is_phone { open_on_touch_screen() } else { open_page() }
  if not is_phone { tab.resize(1280, 720) }
  Device { tab, is_phone }
}

fn Device.press(self, button: Str) {
  if @is_phone { @tab.tap(button) } else { @tab.click(button) }
}

fn copied_link(tab: BrowserTab) -> Text { "/?{(tab.copied() else "").cut('?').1 else ""}" }

test "a button works at the first press after a travel time that brings up a warning" {
  set_time_limit(300s)
  (device, button) = (open_each_device(), each("Copy a link", "Best in winter", "Start over"))
  tab = device.tab
  enter(tab, "Work from", "08:00")
  tab.type(travel, "75")
  device.press(button)
  if button == "Start over" {
    expect totals(tab) == ["1,913 h", "1,806 h"] and tab.value(travel) == "30"
    expect tab.is_disabled("Start over")
    return
  }

  if button == "Copy a link" {
    tab.visit(copied_link(tab))
    expect tab.is_visible("Go to my own plan")
  } else {
    expect tab.attribute(button, "aria-pressed") == "true"
  }

  expect tab.value(travel) == "75" and totals(tab) == ["1,453 h", "1,448 h"]
  expect tab.has_text(css("#controls .alert"), "overlaps sleep")
}
