// How the page tests set up a device, and press, lift and drag with it.
import test_tabs { BrowserTab, css, open_blank_tab, wait }

import ./helpers { handle, lifted }

// A touch screen also gets larger type.
pub table Device | usual_width: Int {
  mouse          | 1366
  finger         | 390
}

// Without `has_motion`, nothing slides or scrolls smoothly, so it can be measured at once.
pub fn open_on(
  device: Device,
  address: Str = "/",
  width: Int? = none,
  height: Int = 800,
  has_motion: Bool = false,
) -> BrowserTab {
  tab = open_blank_tab()
  if device == :finger { tab.add_touch_screen() }
  tab.set_reduced_motion(not has_motion)
  tab.resize(width else device.usual_width, height)
  tab.visit(address)
  tab
}

pub fn scrolled(tab: BrowserTab) -> F64 { -tab.bounding_box(css("html")).y }

// Turns the wheel until the target is this far below the top of the window.
pub fn scroll_to(tab: BrowserTab, target: Str, y: F64 = 200.0) {
  tab.scroll_by(css("html"), 0.0, (tab.bounding_box(target).y - y).round())
  wait(100ms)
}

pub fn press(tab: BrowserTab, device: Device, target: Str) {
  if device == :finger { tab.tap(target) } else { tab.click(target) }
  wait(100ms)
}

// Unlike a click or a tap, this will press a control that's disabled.
pub fn press_at(tab: BrowserTab, device: Device, target: Str) {
  box = tab.bounding_box(target)
  put_down(
    tab,
    device,
    css("html"),
    box.x + box.width / 2.0,
    scrolled(tab) + box.y + box.height / 2.0,
  )
  let_go(tab, device)
}

// Puts down a finger, or the mouse's button, at a point of the target.
pub fn put_down(tab: BrowserTab, device: Device, target: Str, x: F64, y: F64) {
  if device == :finger { return tab.finger_down(target, x, y) }
  tab.point_at(target, x, y)
  tab.pointer_down()
}

// The same, and then rests there for long enough that a finger lifts a row or card.
pub fn hold(tab: BrowserTab, device: Device, target: Str, x: F64, y: F64) {
  put_down(tab, device, target, x, y)
  wait(600ms)
}

// `y` is from the top of the window.
pub fn move_to(tab: BrowserTab, device: Device, x: F64, y: F64) {
  (page, down) = (css("html"), y + scrolled(tab))
  if device == :finger { tab.finger_move(page, x, down) } else { tab.point_at(page, x, down) }
  wait(100ms)
}

// Drags from one point of a list to another, and doesn't let go.
pub fn drag_in(tab: BrowserTab, device: Device, list: Str, from: (F64, F64), to: (F64, F64)) {
  hold(tab, device, list, from.0, from.1)
  if device == :finger { tab.finger_move(list, to.0, to.1) } else { tab.point_at(list, to.0, to.1) }
  wait(100ms)
}

pub fn let_go(tab: BrowserTab, device: Device) {
  if device == :finger { tab.finger_up() } else { tab.pointer_up() }
  wait(100ms)
}

// Leaves a row or card lifted, by Space or else by a press on its handle.
pub fn lift(tab: BrowserTab, device: Device, figure: Str, place: Int, is_by_space: Bool) {
  target = handle(figure, place)
  if is_by_space { tab.press_in(target, "space") } else { press(tab, device, target) }
  expect lifted(tab) == 1
}

// Takes the lifted row or card this many places later, or earlier if it's less than 0.
pub fn nudge(tab: BrowserTab, figure: Str, places: Int) {
  (earlier, later) = if figure == "#board" { ("up", "down") } else { ("left", "right") }
  for _ in 0..places.abs() {
    tab.press(if places < 0 { earlier } else { later })
  }
}

// Takes a row or card to another place by the keys, and doesn't drop it.
pub fn hold_by_keys(tab: BrowserTab, from: Int, to: Int, figure: Str = "#board") {
  tab.press_in(handle(figure, from), "space")
  nudge(tab, figure, to - from)
}

pub fn move_by_keys(tab: BrowserTab, from: Int, to: Int, figure: Str = "#board") {
  hold_by_keys(tab, from, to, figure: figure)
  tab.press("space")
}

// Has the mouse hold the first row over third place, in a window that's tall enough for it.
pub fn hold_first_row_over_third(tab: BrowserTab) {
  tab.resize(1280, 2600)
  drag_in(tab, :mouse, css(".strips"), (300.0, 20.0), (300.0, 120.0))
  wait(1s)
}

// Where the reader is, what they're working on, and what they'd hand in.
pub fn situation(tab: BrowserTab) -> List<Text> {
  focus = if tab.count(css(":focus")) == 0 { "" } else { "{tab.bounding_box(css(":focus"))}" }
  shown = tab.texts(css("h3, .strip, .flight, .lifted, .verdict, .sharing, .controls button"))
  shown + ["{scrolled(tab).round()}", focus, tab.address(), tab.copied() else ""]
}
