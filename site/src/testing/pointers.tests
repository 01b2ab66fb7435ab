// Opens the page for a mouse or a finger, and presses with either. A page test's clock is in 2027.
import test_tabs { BrowserTab, open_blank_tab, wait }

// A finger has a phone's touch screen. A mouse's window is tall, so that each day's row is more
// than a pixel high.
pub table Pointer | width: Int | height: Int {
  mouse           | 1400       | 1100
  finger          | 390        | 800
}

pub fn open_page(
  address: Str = "/",
  pointer: Pointer = :mouse,
  is_still: Bool = true,
) -> BrowserTab {
  tab = open_blank_tab()
  if pointer == :finger { tab.add_touch_screen() }
  tab.resize(pointer.width, pointer.height)
  tab.set_reduced_motion(is_still)
  tab.visit(address)
  wait(100ms)
  tab
}

pub fn Pointer.press(self, tab: BrowserTab, target: Str) {
  if self == :finger { tab.tap(target) } else { tab.click(target) }
}

pub fn Pointer.go_down(self, tab: BrowserTab, target: Str, x: F64, y: F64) {
  if self == :finger { return tab.finger_down(target, x, y) }
  tab.point_at(target, x, y)
  tab.pointer_down()
}

pub fn Pointer.move(self, tab: BrowserTab, target: Str, x: F64, y: F64) {
  if self == :finger { tab.finger_move(target, x, y) } else { tab.point_at(target, x, y) }
}

pub fn Pointer.let_go(self, tab: BrowserTab) {
  if self == :finger { tab.finger_up() } else { tab.pointer_up() }
}
