import random
import test_tabs { BrowserTab, css, open_tab, wait }

import ./gestures {
  Device, hold, let_go, lift, move_to, nudge, open_on, press, press_at, put_down, scroll_to,
  scrolled,
}
import ./helpers {
  board_button, delay_button, first_come, handle, lifted, linked_state, names, times, title,
}

with test_tabs

test "a click on a limit or on Play puts a lifted row or card back, and the page stays put" {
  set_time_limit(120s)
  (device, figure, is_by_space) = each(
    (Device.mouse, "#board", false),
    (Device.mouse, "#board", true),
    (Device.mouse, "#challenge", false),
    (Device.finger, "#board", false),
  )

  tab = open_on(device, height: 700)
  for (button, then_named) in [("3 places", "3 places"), ("Play", "Pause")] {
    lift(tab, device, figure, 1, is_by_space)
    nudge(tab, figure, 1)
    scroll_to(tab, button)
    top = tab.bounding_box(button).y
    expect lifted(tab) == 1
    press(tab, device, button)
    expect (tab.bounding_box(then_named).y - top).abs() < 1.0 and tab.is_focused(then_named)
    expect lifted(tab) == 0 and names(tab) == first_come
    expect tab.address() == "/?traffic=morning&limit=3"
  }
}

test "a field that's clicked while a row is lifted gets the typing" {
  tab = open_on(:mouse, height: 700)
  tab.click("Edit this traffic")
  tab.click(handle("#board", 1))
  tab.click("Name 8")
  for key in ["end", "a", "b"] { tab.press(key) }
  expect tab.is_focused("Name 8") and tab.value("Name 8") == "Ravenab" and lifted(tab) == 0
}

// Where the reader is, what they're working on, and what they'd hand in.
fn situation(tab: BrowserTab) -> List<Text> {
  focus = if tab.count(css(":focus")) == 0 { "" } else { "{tab.bounding_box(css(":focus"))}" }
  shown = tab.texts(css("h3, .strip, .flight, .lifted, .verdict, .sharing, .controls button"))
  shown + ["{scrolled(tab).round()}", focus, tab.address(), tab.copied() else ""]
}

// One of each kind of thing that can be pressed, with or without an effect of its own.
const outside_both_lists = [
  "main > section:first-child > h2",
  "#edit-traffic",
  "#name-7",
  "#editor .toolbar button:last-child",
  "#board .score",
  "#board .ruler:has(.runway-bar)",
  "#edit-traffic + button",           // Undo, which is disabled.
  "#edit-traffic + button + button",  // Start over.
  ".limits button:nth-child(4)",
  ".verdict",
  ".verdict + button",
  ".sharing button:first-child",
  "#race .controls button",
  "#race input",
  ".exercises article:nth-child(2) button",
]

test "any press outside a list does just what it does when nothing is lifted" {
  set_time_limit(300s)
  (device, figure, other) =
    each((Device.mouse, "#board", "#challenge"), (Device.finger, "#challenge", "#board"))

  var rng = random.new(1), targets = outside_both_lists.map(selector => css(selector))
  targets.extend([handle(other, 2), css("{other} li:nth-child(3) > div")])
  if other == "#board" { targets.push(delay_button("Pipit")) }

  for target in targets {
    (place, steps, y) = (1 + rng.below(5), rng.below(4), F64(20 + rng.below(500)))
    is_by_space = rng.below(2) == 0
    var outcomes = List<List<Text>>()
    for is_lifted in [false, true] {
      // These moves keep this limit, so the verdict takes as many lines with a card held as
      // without.
      tab = open_on(device, address: "/?order=21345678&limit=4", height: 700)
      tab.set_clipboard("")
      tab.click("Edit this traffic")
      tab.focus(handle(figure, place))
      if is_lifted {
        lift(tab, device, figure, place, is_by_space)
        nudge(tab, figure, steps)
      }

      scroll_to(tab, target, y: y)
      expect lifted(tab) == if is_lifted { 1 } else { 0 }
      press_at(tab, device, target)
      outcomes.push(situation(tab))
      tab.close()
    }

    expect (target, outcomes[1]) == (target, outcomes[0])
  }
}

test "a drop in the other list puts a lifted row back too, and the page stays put" {
  device = each(Device.all)
  tab = open_on(device, height: 700)
  press(tab, device, handle("#board", 5))
  scroll_to(tab, css(".cards"))
  top = tab.bounding_box(css(".cards")).y
  hold(tab, device, css(".cards"), 30.0, 60.0)
  second = tab.bounding_box(css(".flight", showing: "Wren"))
  move_to(tab, device, second.x + second.width / 2.0, top + 60.0)
  let_go(tab, device)
  expect tab.address() == "/?traffic=morning&order=21345678" and lifted(tab) == 0
  expect (tab.bounding_box(css(".cards")).y - top).abs() < 1.0
}

test "Escape and a drop still go back to the row, even after one was put back by a click" {
  tab = open_on(:mouse, height: 700)
  tab.click(handle("#board", 1))
  tab.click("3 places")
  expect tab.has_text(css("#board .sortable-news"), "Condor is back at 1 of 8")
  for (key, place) in [("escape", 1), ("space", 2)] {
    tab.click(handle("#board", 1))
    tab.press("down")
    scroll_to(tab, "3 places")
    tab.press(key)
    wait(100ms)
    expect tab.is_focused(handle("#board", place))
    expect 0.0 <= tab.bounding_box(handle("#board", place)).y < 650.0
  }
}

// Picks up a row or card, and holds it for two seconds at this height in the window.
fn hold_at_edge(tab: BrowserTab, device: Device, item: Str, edge: F64) {
  box = tab.bounding_box(item)
  hold(tab, device, item, 20.0, 15.0)
  move_to(tab, device, box.x + 20.0, edge)
  wait(2s)
}

test "a row that's held at the window's edge is still in view when it's dropped" {
  set_time_limit(120s)
  (device, height) = each((Device.finger, 664), (Device.mouse, 650))
  tab = open_on(device, height: height)
  press(tab, device, "Skip to the runway ↓")
  condor = css(".strip", showing: "Condor")
  for (edge, place, time) in [(F64(height) - 2.0, 7, "10:10"), (2.0, 0, "0:00")] {
    hold_at_edge(tab, device, condor, edge)
    let_go(tab, device)
    expect names(tab).split(' ').list()[place] == "Condor"
    expect times(tab).split(' ').list()[place] == time
    row = tab.bounding_box(css(".strips li", showing: "Condor"))
    expect 0.0 <= row.y and row.y + row.height <= F64(height)
  }
}

// How much of the list is hidden past the window's bottom, or else above its top or the notices.
// It's less than 0 if that end is in view.
fn hidden_part(tab: BrowserTab, list: Str, height: Int, is_bottom: Bool) -> F64 {
  box = tab.bounding_box(list)
  if is_bottom { return box.y + box.height - F64(height) }
  covered = if tab.count(css(".notices")) == 0 {
    0.0
  } else {
    tab.bounding_box(css(".notices")).height
  }

  covered - box.y
}

test "at either edge, the page scrolls until that end of the list is in view, and no further" {
  set_time_limit(180s)
  (device, figure) = (each(Device.all), each("#board", "#challenge"))
  var rng = random.new(1)
  list = css("{figure} .sortable")
  for address in ["/", "/?traffic=77.&limit=9"] {
    for (is_bottom, starts_hidden) in [(true, true), (true, false), (false, true), (false, false)] {
      height = 600 + rng.below(200)
      tab = open_on(device, address: address, height: height)

      // The list starts with a little of that end hidden, or with room to spare.
      start = F64(if starts_hidden { 10 + rng.below(40) } else { -30 - rng.below(60) })
      scroll_to(tab, list)
      off = hidden_part(tab, list, height, is_bottom) - start
      tab.scroll_by(css("html"), 0.0, (if is_bottom { off } else { -off }).round())
      before = scrolled(tab)

      // It's picked up at the other end. Naming it as the target would scroll it into view.
      box = tab.bounding_box(
        css("{figure} .sortable-row:nth-child({if is_bottom { 1 } else { 8 }})")
      )
      grip = if is_bottom { 10.0 } else { box.height - 10.0 }
      hold(tab, device, css("html"), box.x + 20.0, before + box.y + grip)
      depth = F64(1 + rng.below(20))
      move_to(tab, device, box.x + 20.0, if is_bottom { F64(height) - depth } else { depth })
      wait(2s)
      expect lifted(tab) == 1
      if starts_hidden {
        expect -20.0 <= hidden_part(tab, list, height, is_bottom) <= 0.0
      } else {
        expect scrolled(tab) == before
      }

      tab.close()
    }
  }
}

test "the wheel still scrolls past the list while a row is held, at the edge or away from it" {
  tab = open_on(:mouse, height: 650)
  tab.click("Skip to the runway ↓")
  start = scrolled(tab)
  (edge, turn) = each((648.0, 900.0), (400.0, 900.0), (400.0, -900.0), (2.0, -900.0))
  hold_at_edge(tab, :mouse, css(".strip", showing: "Condor"), edge)
  tab.scroll_by(css("html"), 0.0, turn)
  wait(1s)
  expect scrolled(tab) == start + turn and lifted(tab) == 1
}

test "a press on a dimmed button moves nobody and delays nobody, but one on a name places the row" {
  set_time_limit(120s)
  (device, is_by_space) = each((Device.mouse, false), (Device.mouse, true), (Device.finger, false))
  tab = open_on(device, height: 700)
  scroll_to(tab, css(".strips"))
  lift(tab, device, "#board", 1, is_by_space)
  press_at(tab, device, delay_button("Pipit"))
  tab.press("escape")
  expect names(tab) == first_come and tab.texts(css(".strip .ready"))[4] == "1:40"
  expect title(tab) == "Morning rush"
  expect tab.is_disabled(board_button("Undo"))
  lift(tab, device, "#board", 1, is_by_space)
  press(tab, device, css(".strip .who b", text: "Pipit"))
  expect names(tab) == "Wren Finch Heron Pipit Condor Gull Stork Raven"
}

test "however a dimmed button is pressed, nothing changes, and the keys still drop the row" {
  set_time_limit(120s)
  device = each(Device.all)
  var rng = random.new(1)

  // The last two are dimmed anyway, since they can't be any later.
  tab = open_on(
    device,
    address: "/?traffic=A.S.0-B.L.9-C.H.9-D.L.40-E.M.70-F.L.99-G.H.1171-H.L.1200",
    height: 700,
  )
  scroll_to(tab, css(".strips"))
  for name in names(tab).split(' ') {
    press(tab, device, handle("#board", 1 + rng.below(8)))
    tab.press(if rng.below(2) == 0 { "up" } else { "down" })
    wait(1s)
    (before, held) = (situation(tab), tab.texts(css(".strip")).sorted())
    button = delay_button(name)
    for _ in 0..2 {
      press_at(tab, device, button)
      expect situation(tab) == before
    }

    // This press slips off the button, and ends on its row.
    if device == :mouse {
      box = tab.bounding_box(button)
      put_down(tab, device, css("html"), box.x + 5.0, scrolled(tab) + box.y + 5.0)
      move_to(tab, device, box.x - 5.0, box.y + 5.0)
      let_go(tab, device)
      expect situation(tab) == before
    }

    tab.press("space")
    wait(1s)
    expect lifted(tab) == 0 and tab.texts(css(".strip")).sorted() == held
  }
}

test "a drag may end over a dimmed button" {
  device = each(Device.all)
  tab = open_on(device, height: 700)
  scroll_to(tab, css(".strips"))
  box = tab.bounding_box(delay_button("Pipit"))
  hold(tab, device, css(".strip", showing: "Condor"), 20.0, 30.0)
  move_to(tab, device, box.x + box.width / 2.0, box.y + box.height / 2.0)
  let_go(tab, device)
  expect tab.address() == "/?traffic=morning&order=23451678"
}

test "Back gives the order that the reader had, though a row or card has been lifted since" {
  tab = open_tab("/?order=23145678")
  before = linked_state(tab) + tab.texts(css(".flight"))
  tab.click("Try Flying club")
  tab.click(handle(each("#board", "#challenge"), 1))
  tab.back()
  expect linked_state(tab) + tab.texts(css(".flight")) == before and lifted(tab) == 0
}
