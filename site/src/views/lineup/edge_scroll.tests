// How far the page scrolls while a row or card is held at the window's edge.
import random
import test_tabs { BrowserTab, css, wait }

import ../gestures { Device, hold, let_go, move_to, open_on, press, scroll_to, scrolled }
import ../helpers { lifted, names, times }

with test_tabs

// Picks up a row or card, and holds it for two seconds at this height in the window.
fn hold_at_edge(tab: BrowserTab, device: Device, item: Str, edge: F64) {
  box = tab.bounding_box(item)
  hold(tab, device, item, 20.0, 15.0)
  move_to(tab, device, box.x + 20.0, edge)
  wait(2s)
}

test "a row that's held at the window's edge is still in view when it's dropped" {
  set_time_limit(120s)
  (device, height) = each((Device.finger, 664), (Device.mouse, 650))
  tab = open_on(device, height: height)
  press(tab, device, "Skip to the runway ↓")
  condor = css(".strip", showing: "Condor")
  for (edge, place, time) in [(F64(height) - 2.0, 7, "10:10"), (2.0, 0, "0:00")] {
    hold_at_edge(tab, device, condor, edge)
    let_go(tab, device)
    expect names(tab).split(' ').list()[place] == "Condor"
    expect times(tab).split(' ').list()[place] == time
    row = tab.bounding_box(css(".strips li", showing: "Condor"))
    expect 0.0 <= row.y and row.y + row.height <= F64(height)
  }
}

// How much of the list is hidden past the window's bottom, or else above its top or the notices.
// It's less than 0 if that end is in view.
fn hidden_part(tab: BrowserTab, list: Str, height: Int, is_bottom: Bool) -> F64 {
  box = tab.bounding_box(list)
  if is_bottom { return box.y + box.height - F64(height) }
  covered = if tab.count(css(".notices")) == 0 {
    0.0
  } else {
    tab.bounding_box(css(".notices")).height
  }

  covered - box.y
}

test "at either edge, the page scrolls until that end of the list is in view, and no further" {
  set_time_limit(180s)
  (device, figure) = (each(Device.all), each("#board", "#challenge"))
  var rng = random.new(1)
  list = css("{figure} .sortable")
  for address in ["/", "/?traffic=77.&limit=9"] {
    for (is_bottom, starts_hidden) in [(true, true), (true, false), (false, true), (false, false)] {
      height = 600 + rng.below(200)
      tab = open_on(device, address: address, height: height)

      // The list starts with a little of that end hidden, or with room to spare.
      start = F64(if starts_hidden { 10 + rng.below(40) } else { -30 - rng.below(60) })
      scroll_to(tab, list)
      off = hidden_part(tab, list, height, is_bottom) - start
      tab.scroll_by(css("html"), 0.0, (if is_bottom { off } else { -off }).round())
      before = scrolled(tab)

      // It's picked up at the other end. Naming it as the target would scroll it into view.
      box = tab.bounding_box(
        css("{figure} .sortable-row:nth-child({if is_bottom { 1 } else { 8 }})")
      )
      grip = if is_bottom { 10.0 } else { box.height - 10.0 }
      hold(tab, device, css("html"), box.x + 20.0, before + box.y + grip)
      depth = F64(1 + rng.below(20))
      move_to(tab, device, box.x + 20.0, if is_bottom { F64(height) - depth } else { depth })
      wait(2s)
      expect lifted(tab) == 1
      if starts_hidden {
        expect -20.0 <= hidden_part(tab, list, height, is_bottom) <= 0.0
      } else {
        expect scrolled(tab) == before
      }

      tab.close()
    }
  }
}

test "the wheel still scrolls past the list while a row is held, at the edge or away from it" {
  tab = open_on(:mouse, height: 650)
  tab.click("Skip to the runway ↓")
  start = scrolled(tab)
  (edge, turn) = each((648.0, 900.0), (400.0, 900.0), (400.0, -900.0), (2.0, -900.0))
  hold_at_edge(tab, :mouse, css(".strip", showing: "Condor"), edge)
  tab.scroll_by(css("html"), 0.0, turn)
  wait(1s)
  expect scrolled(tab) == start + turn and lifted(tab) == 1
}
