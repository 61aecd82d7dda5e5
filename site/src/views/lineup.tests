import test_tabs { BrowserTab, css, open_blank_tab, wait }

import ./helpers { names }

with test_tabs

const first_come = "Condor Wren Finch Heron Pipit Gull Stork Raven"

type Device = mouse | finger

fn open_with(device: Device, height: Int, address: Str = "/") -> BrowserTab {
  tab = open_blank_tab()
  if device == :finger { tab.add_touch_screen() }
  tab.set_reduced_motion(true)
  tab.resize(if device == :finger { 390 } else { 1366 }, height)
  tab.visit(address)
  tab
}

fn press(tab: BrowserTab, device: Device, target: Str) {
  if device == :finger { tab.tap(target) } else { tab.click(target) }
  wait(100ms)
}

fn handle(figure: Str, place: Int) -> Text {
  css("{figure} .sortable-row:nth-child({place}) .sortable-handle")
}

fn lifted(tab: BrowserTab) -> Int { tab.count(css(".lifted")) }

fn scrolled(tab: BrowserTab) -> F64 { -tab.bounding_box(css("html")).y }

// Turns the wheel until the target is this far below the top of the window.
fn scroll_to(tab: BrowserTab, target: Str, y: F64 = 200.0) {
  tab.scroll_by(css("html"), 0.0, (tab.bounding_box(target).y - y).round())
  wait(100ms)
}

test "a click on a limit or on Play puts a lifted row or card back, and the page stays put" {
  set_time_limit(120s)
  (device, figure, is_by_space) = each(
    (Device.mouse, "#board", false),
    (Device.mouse, "#board", true),
    (Device.mouse, "#challenge", false),
    (Device.finger, "#board", false),
  )

  tab = open_with(device, 700)
  for (button, then_named) in [("3 places", "3 places"), ("Play", "Pause")] {
    condor = handle(figure, 1)
    if is_by_space { tab.press_in(condor, "space") } else { press(tab, device, condor) }
    tab.press(if figure == "#board" { "down" } else { "right" })
    scroll_to(tab, button)
    top = tab.bounding_box(button).y
    expect lifted(tab) == 1
    press(tab, device, button)
    expect (tab.bounding_box(then_named).y - top).abs() < 1.0 and tab.is_focused(then_named)
    expect lifted(tab) == 0 and names(tab) == first_come
    expect tab.address() == "/?traffic=morning&limit=3"
  }
}

test "a field that's clicked while a row is lifted gets the typing" {
  tab = open_with(:mouse, 700)
  tab.click("Edit this traffic")
  tab.click(handle("#board", 1))
  tab.click("Name 8")
  for key in ["end", "a", "b"] { tab.press(key) }
  expect tab.is_focused("Name 8") and tab.value("Name 8") == "Ravenab" and lifted(tab) == 0
}
