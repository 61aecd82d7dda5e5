// What puts a lifted row or card back, and where that leaves the page and the focus.
import random
import test_tabs { css, open_tab, wait }

import ../gestures {
  Device, hold, hold_by_keys, let_go, lift, move_to, nudge, open_on, press, press_at, scroll_to,
  situation,
}
import ../helpers { delay_button, first_come, handle, lifted, linked_state, names, ready_times }

with test_tabs

test "a click on a limit or on Play puts a lifted row or card back, and the page stays put" {
  set_time_limit(120s)
  (device, figure, is_by_space) = each(
    (Device.mouse, "#board", false),
    (Device.mouse, "#board", true),
    (Device.mouse, "#challenge", false),
    (Device.finger, "#board", false),
  )

  tab = open_on(device, height: 700)
  for (button, then_named) in [("3 places", "3 places"), ("Play", "Pause")] {
    lift(tab, device, figure, 1, is_by_space)
    nudge(tab, figure, 1)
    scroll_to(tab, button)
    top = tab.bounding_box(button).y
    expect lifted(tab) == 1
    press(tab, device, button)
    expect (tab.bounding_box(then_named).y - top).abs() < 1.0 and tab.is_focused(then_named)
    expect lifted(tab) == 0 and names(tab) == first_come
    expect tab.address() == "/?traffic=morning&limit=3"
  }
}

test "a field that's clicked while a row is lifted gets the typing" {
  tab = open_on(:mouse, height: 700)
  tab.click("Edit this traffic")
  tab.click(handle("#board", 1))
  tab.click("Name 8")
  for key in ["end", "a", "b"] { tab.press(key) }
  expect tab.is_focused("Name 8") and tab.value("Name 8") == "Ravenab" and lifted(tab) == 0
}

// One of each kind of thing that can be pressed, with or without an effect of its own.
const outside_both_lists = [
  "main > section:first-child > h2",
  "#edit-traffic",
  "#name-7",
  "#editor .toolbar button:last-child",
  "#board .score",
  "#board .ruler:has(.runway-bar)",
  "#edit-traffic + button",           // Undo, which is disabled.
  "#edit-traffic + button + button",  // Start over.
  ".limits button:nth-child(4)",
  ".verdict",
  ".verdict + button",
  ".sharing button:first-child",
  "#race .controls button",
  "#race input",
  ".exercises article:nth-child(2) button",
]

test "any press outside a list does just what it does when nothing is lifted" {
  set_time_limit(300s)
  (device, figure, other) =
    each((Device.mouse, "#board", "#challenge"), (Device.finger, "#challenge", "#board"))

  var rng = random.new(1), targets = outside_both_lists.map(selector => css(selector))
  targets.extend([handle(other, 2), css("{other} li:nth-child(3) > div")])
  if other == "#board" { targets.push(delay_button("Pipit")) }

  for target in targets {
    (place, steps, y) = (1 + rng.below(5), rng.below(4), F64(20 + rng.below(500)))
    is_by_space = rng.below(2) == 0
    var outcomes = List<List<Text>>()
    for is_lifted in [false, true] {
      // These moves keep this limit, so the verdict takes as many lines with a card held as
      // without.
      tab = open_on(device, address: "/?order=21345678&limit=4", height: 700)
      tab.set_clipboard("")
      tab.click("Edit this traffic")
      tab.focus(handle(figure, place))
      if is_lifted {
        lift(tab, device, figure, place, is_by_space)
        nudge(tab, figure, steps)
      }

      scroll_to(tab, target, y: y)
      expect lifted(tab) == if is_lifted { 1 } else { 0 }
      press_at(tab, device, target)
      outcomes.push(situation(tab))
      tab.close()
    }

    expect (target, outcomes[1]) == (target, outcomes[0])
  }
}

test "Escape and a drop still go back to the row, even after one was put back by a click" {
  tab = open_on(:mouse, height: 700)
  tab.click(handle("#board", 1))
  tab.click("3 places")
  expect tab.has_text(css("#board .sortable-news"), "Condor is back at 1 of 8")
  for (key, place) in [("escape", 1), ("space", 2)] {
    tab.click(handle("#board", 1))
    tab.press("down")
    scroll_to(tab, "3 places")
    tab.press(key)
    wait(100ms)
    expect tab.is_focused(handle("#board", place))
    expect 0.0 <= tab.bounding_box(handle("#board", place)).y < 650.0
  }
}

test "a drop in the other list puts a lifted row back too, and the page stays put" {
  device = each(Device.all)
  tab = open_on(device, height: 700)
  press(tab, device, handle("#board", 5))
  scroll_to(tab, css(".cards"))
  top = tab.bounding_box(css(".cards")).y
  hold(tab, device, css(".cards"), 30.0, 60.0)
  second = tab.bounding_box(css(".flight", showing: "Wren"))
  move_to(tab, device, second.x + second.width / 2.0, top + 60.0)
  let_go(tab, device)
  expect tab.address() == "/?traffic=morning&order=21345678" and lifted(tab) == 0
  expect (tab.bounding_box(css(".cards")).y - top).abs() < 1.0
}

test "a card that's left lifted isn't moved by a delay" {
  tab = open_on(:mouse, width: 1280, height: 4000, has_motion: true)
  hold_by_keys(tab, 1, 2, figure: "#challenge")
  tab.click(delay_button("Pipit"))
  expect names(tab) == first_come and ready_times(tab) == "0:00 0:10 0:30 1:20 2:10 2:00 2:50 3:20"
  expect lifted(tab) == 0
}

test "a row that's left lifted doesn't carry over into new traffic" {
  tab = open_tab("/")
  hold_by_keys(tab, 1, 2)
  tab.click("Try Quiet night")
  expect names(tab) == "Owl Heron Wren Condor Raven Robin Stork Finch"
  expect tab.texts(css(".strip .when small")).all(change => change == "no change")
}

test "Back gives the order that the reader had, though a row or card has been lifted since" {
  tab = open_tab("/?order=23145678")
  before = linked_state(tab) + tab.texts(css(".flight"))
  tab.click("Try Flying club")
  tab.click(handle(each("#board", "#challenge"), 1))
  tab.back()
  expect linked_state(tab) + tab.texts(css(".flight")) == before and lifted(tab) == 0
}

test "a lifted row's aircraft can vanish with its traffic, and the buttons still work" {
  tab = open_tab("/?traffic=night")
  tab.visit("/?traffic=night#board")
  tab.click("Try Morning rush")
  hold_by_keys(tab, 5, 6)
  tab.back()
  wait(1s)
  expect names(tab) == "Owl Heron Wren Condor Raven Robin Stork Finch"
  expect tab.count(css(".delay[aria-disabled=true]")) == 0
  tab.click(delay_button("Owl"))
  expect ready_times(tab).starts_with("0:30 1:30")
}
