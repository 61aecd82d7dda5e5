// That a row's "+0:30" neither lifts a row nor places one. What a delay does is in strip.tests.
import random
import test_tabs { css, open_tab, wait }

import ../gestures {
  Device, hold, hold_by_keys, let_go, lift, move_to, open_on, press, press_at, put_down, scroll_to,
  scrolled, situation,
}
import ../helpers {
  board_button, delay_button, figures, first_come, handle, lifted, names, ready_times, times, title,
}

with test_tabs

test "Enter and Space both delay, lift nothing, and leave the focus on the button" {
  tab = open_tab("/?traffic=night")
  robin = handle("#board", 6)
  tab.press_in(robin, "tab")
  tab.press("enter")
  expect times(tab).ends_with(" 10:30 11:30 14:40") and figures(tab).starts_with("14:40 ")
  tab.press("space")
  expect times(tab).ends_with(" 11:00 12:00 15:00") and figures(tab) == "15:00 0:50 7:10 1:20 0:00"
  expect lifted(tab) == 0 and tab.is_focused(delay_button("Robin"))
  tab.press_in(robin, "space")
  expect lifted(tab) == 1
}

test "a tap delays, and a resting finger lifts the row from anywhere but the button" {
  set_time_limit(120s)
  tab = open_on(:finger, height: 3200)
  tab.tap(delay_button("Gull"))
  expect ready_times(tab) == "0:00 0:10 0:30 1:20 1:40 2:30 2:50 3:20" and names(tab) == first_come
  expect tab.is_focused(delay_button("Gull"))
  for part in [".delay", ".ready", ".who", ".lane", ".when"] {
    hold(tab, :finger, css("#board li:nth-child(6) {part}"), 12.0, 10.0)
    expect (part, lifted(tab)) == (part, if part == ".delay" { 0 } else { 1 })
    tab.cancel_touch()
    wait(400ms)
  }
}

test "a mouse that drags from the button lifts nothing, and a double click delays twice" {
  tab = open_on(:mouse, width: 1280, height: 2600, has_motion: true)
  tab.hover(delay_button("Condor"))
  tab.pointer_down()
  tab.point_at(css(".strips"), 300.0, 120.0)
  wait(1s)
  expect lifted(tab) == 0
  tab.pointer_up()
  expect names(tab) == first_come and title(tab) == "Morning rush"
  tab.double_click(delay_button("Condor"))
  expect names(tab) == first_come and ready_times(tab).starts_with("1:00 0:10 0:30")
}

test "while a row is lifted the buttons are off, and Tab puts the row back" {
  tab = open_tab("/")
  hold_by_keys(tab, 1, 2)
  expect tab.count(css(".delay[aria-disabled=true]")) == 8
  tab.press("tab")
  tab.press("enter")
  expect names(tab) == first_come and ready_times(tab) == "0:30 0:10 0:30 1:20 1:40 2:00 2:50 3:20"
}

test "a press on a dimmed button moves nobody and delays nobody, but one on a name places the row" {
  set_time_limit(120s)
  (device, is_by_space) = each((Device.mouse, false), (Device.mouse, true), (Device.finger, false))
  tab = open_on(device, height: 700)
  scroll_to(tab, css(".strips"))
  lift(tab, device, "#board", 1, is_by_space)
  press_at(tab, device, delay_button("Pipit"))
  tab.press("escape")
  expect names(tab) == first_come and tab.texts(css(".strip .ready"))[4] == "1:40"
  expect title(tab) == "Morning rush"
  expect tab.is_disabled(board_button("Undo"))
  lift(tab, device, "#board", 1, is_by_space)
  press(tab, device, css(".strip .who b", text: "Pipit"))
  expect names(tab) == "Wren Finch Heron Pipit Condor Gull Stork Raven"
}

test "however a dimmed button is pressed, nothing changes, and the keys still drop the row" {
  set_time_limit(120s)
  device = each(Device.all)
  var rng = random.new(1)

  // The last two are dimmed anyway, since they can't be any later.
  tab = open_on(
    device,
    address: "/?traffic=A.S.0-B.L.9-C.H.9-D.L.40-E.M.70-F.L.99-G.H.1171-H.L.1200",
    height: 700,
  )
  scroll_to(tab, css(".strips"))
  for name in names(tab).split(' ') {
    press(tab, device, handle("#board", 1 + rng.below(8)))
    tab.press(if rng.below(2) == 0 { "up" } else { "down" })
    wait(1s)
    (before, held) = (situation(tab), tab.texts(css(".strip")).sorted())
    button = delay_button(name)
    for _ in 0..2 {
      press_at(tab, device, button)
      expect situation(tab) == before
    }

    // This press slips off the button, and ends on its row.
    if device == :mouse {
      box = tab.bounding_box(button)
      put_down(tab, device, css("html"), box.x + 5.0, scrolled(tab) + box.y + 5.0)
      move_to(tab, device, box.x - 5.0, box.y + 5.0)
      let_go(tab, device)
      expect situation(tab) == before
    }

    tab.press("space")
    wait(1s)
    expect lifted(tab) == 0 and tab.texts(css(".strip")).sorted() == held
  }
}

test "to a lifted card, a row's dimmed button is just somewhere outside its list" {
  address = "/?traffic=A.S.0-B.L.9-C.H.9-D.L.40-E.M.70-F.L.99-G.H.1171-H.L.1200"
  tab = open_on(:mouse, address: address)
  hold_by_keys(tab, 1, 2, figure: "#challenge")
  scroll_to(tab, delay_button("H"))
  expect lifted(tab) == 1
  press_at(tab, :mouse, delay_button("H"))
  expect lifted(tab) == 0 and tab.address() == address
}

test "a drag may end over a dimmed button" {
  device = each(Device.all)
  tab = open_on(device, height: 700)
  scroll_to(tab, css(".strips"))
  box = tab.bounding_box(delay_button("Pipit"))
  hold(tab, device, css(".strip", showing: "Condor"), 20.0, 30.0)
  move_to(tab, device, box.x + box.width / 2.0, box.y + box.height / 2.0)
  let_go(tab, device)
  expect tab.address() == "/?traffic=morning&order=23451678"
}
