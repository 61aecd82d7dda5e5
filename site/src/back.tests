// Every test of Back and Forward belongs here, whichever figure it reads. What Back does to a
// lifted row is in views/lineup/put_back.tests.
import random
import test_tabs { BrowserTab, css, open_tab, wait }

import ./views/gestures { move_by_keys, open_on, press, scroll_to, scrolled }
import ./views/helpers {
  board_button, delay_button, figures, linked_state, names, notice_of, notices, title,
}
import ./steps { Step, take_step }

with test_tabs

fn is_afresh(tab: BrowserTab) -> Bool {
  tab.is_visible("Reveal the best order") and tab.is_disabled(board_button("Undo"))
}

test "each change of traffic is one step for Back, and nothing else is" {
  tab = open_tab("/?traffic=77")
  tab.visit("/")
  tab.click(delay_button("Finch"))
  tab.click("Try Flying club")
  tab.click("Back to Flying club")
  move_by_keys(tab, 1, 2)
  tab.click("Try Quiet night")
  tab.back()
  expect title(tab) == "Flying club"
  expect names(tab) == "Wren Condor Gull Finch Pipit Raven Heron Robin"
  tab.back()
  expect title(tab) == "Custom traffic"
  expect tab.texts(css(".strip .ready"))[2] == "1:00" and figures(tab).ends_with(" 45:40 0:00")
  tab.back()
  expect tab.address() == "/?traffic=77"
}

test "Back from a deal gives the flights, order and limit from before it, and Forward returns" {
  typed = "BAW12.H.0-N1.L.20-DLH4.M.60-N2.L.90-UAE7.S.120-EZY9.M.150-N3.L.200-AFR3.H.240"
  tab = open_tab("/?traffic={typed}")
  move_by_keys(tab, 2, 1)
  tab.click("2 places")
  tab.click("Reveal the best order")
  tab.click("Deal new traffic")
  tab.click("4 places")
  dealt = (title(tab), tab.texts(css(".strip")))
  tab.back()
  expect title(tab) == "Custom traffic"
  expect names(tab) == "N1 BAW12 DLH4 N2 UAE7 EZY9 N3 AFR3"
  expect tab.is_visible("Nobody moves more than 2 places")
  shown = tab.texts(css("#board .score .figure"))
  expect (shown[0], shown[3]) == ("10:40", "29:00")
  expect tab.is_visible("Reveal the best order") and tab.is_disabled(board_button("Undo"))
  tab.forward()
  expect (title(tab), tab.texts(css(".strip"))) == dealt
  expect tab.is_visible("Nobody moves more than 4 places")
}

test "named traffic is a step even from custom flights that match it, and Back returns to the press" {
  flights =
    "Condor.S.0-Wren.L.10-Finch.L.30-Heron.H.80-Pipit.L.100-Gull.M.120-Stork.H.170-Raven.M.200"
  tab = open_on(:mouse, address: "/?traffic={flights}&order=21345678")
  expect title(tab) == "Custom traffic" and figures(tab).starts_with("13:10 ")
  scroll_to(tab, "Try Morning rush")
  at_the_press = scrolled(tab)
  press(tab, :mouse, "Try Morning rush")
  expect title(tab) == "Morning rush" and figures(tab).starts_with("13:00 ")
  expect tab.address() == "/?traffic=morning" and scrolled(tab) < at_the_press
  tab.back()
  wait(100ms)
  expect title(tab) == "Custom traffic" and figures(tab).starts_with("13:10 ")
  expect scrolled(tab) == at_the_press
}

test "a change after Back belongs to that step, and leaves Forward as it was" {
  tab = open_tab("/")
  tab.click("Try Flying club")
  tab.click("Try Quiet night")
  tab.back()
  tab.click("3 places")
  tab.forward()
  expect title(tab) == "Quiet night" and tab.is_visible("Nobody moves more than 1 place")
  tab.back()
  expect title(tab) == "Flying club" and tab.is_visible("Nobody moves more than 3 places")
}

test "Back starts afresh even if a delay has made the new traffic the same as the old" {
  tab = open_tab("/")
  tab.click("Delay Finch by 0:30")
  before = linked_state(tab)
  tab.click("Try Morning rush")
  tab.click("Delay Finch by 0:30")
  if each(false, true) { move_by_keys(tab, 1, 2) }
  tab.click("Reveal the best order")
  tab.back()
  expect linked_state(tab) == before and is_afresh(tab)
}

test "Back from a link to one figure shows the traffic that's in the address again" {
  tab = open_tab("/?traffic=77")
  tab.visit("/?traffic=77#race")
  tab.click("Try Flying club")
  for address in ["/?traffic=77#race", "/?traffic=77"] {
    tab.back()
    expect tab.address() == address
    expect title(tab) == "Random traffic 77"
  }
}

test "a link to one figure of the same traffic keeps the reader's work, and so does Back" {
  tab = open_tab("/")
  tab.click("Try Flying club")
  move_by_keys(tab, 1, 2)
  tab.visit("/?traffic=club&order=21345678#race")
  expect names(tab).starts_with("Wren Condor")
  tab.back()
  expect names(tab).starts_with("Wren Condor") and tab.is_enabled(board_button("Undo"))
}

test "Back and Forward show their own order and limit" {
  tab = open_tab("/?traffic=club&order=13245678&limit=9")
  before = linked_state(tab)
  tab.visit("{tab.address()}#race")
  move_by_keys(tab, 1, 2)
  tab.click("3 places")
  after = linked_state(tab)
  tab.back()
  expect linked_state(tab) == before and before != after
  tab.forward()
  expect linked_state(tab) == after
  tab.click("Try Quiet night")
  tab.back()
  expect linked_state(tab) == after and tab.is_disabled(board_button("Undo"))
  tab.back()
  expect linked_state(tab) == before
}

test "Back to another order and limit of the same traffic keeps Undo and the answer" {
  tab = open_tab("/?traffic=club")
  tab.visit("/?traffic=club#race")
  move_by_keys(tab, 1, 2)
  tab.click("3 places")
  tab.click("Reveal the best order")
  tab.back()
  expect names(tab).starts_with("Condor Wren") and tab.is_visible("The best order within 1 place")
  tab.click(board_button("Undo"))
  expect names(tab).starts_with("Wren Condor")
}

test "Back doesn't bring back a form that was never used" {
  tab = open_tab("/")
  tab.click("Edit this traffic")
  expect tab.is_visible("Use this traffic")
  tab.click("Try Flying club")
  tab.back()
  expect title(tab) == "Morning rush" and not tab.is_visible("Use this traffic")
}

test "Back from a delay starts afresh, and Forward opens the delayed flights" {
  tab = open_tab("/?traffic=club")
  before = linked_state(tab)
  tab.visit("{tab.address()}#race")
  tab.click("Delay Wren by 0:30")
  after = linked_state(tab)
  tab.back()
  expect linked_state(tab) == before and before != after and tab.is_disabled(board_button("Undo"))
  tab.forward()
  expect linked_state(tab) == after
}

test "the notice comes back with its address, and goes with it" {
  tab = open_tab("/?traffic=77.")
  tab.visit("/?traffic=77.#race")
  tab.click("Back to Morning rush")
  expect notices(tab) == []
  tab.back()
  expect notices(tab) == [notice_of("77.")]
  tab.forward()
  expect notices(tab) == []
}

// The title, and the flights in no particular order.
fn traffic_shown(tab: BrowserTab) -> List<Text> {
  flights = tab.texts(css(".strip :is(.who, .ready)")).chunks(2).map(parts => parts.join(" "))
  [title(tab)] + flights.sorted()
}

test "Back and Forward go through just what the reader had at each change of traffic" {
  set_time_limit(180s)
  var rng = random.new(each(1..=3))
  steps: List<Step> = [
    :move, :delay, :undo, :start_over, :limit, :toggle_answer,
    :try_one_of(2), :deal_by_key, :write_name, :write_nothing,
    :back, :forward,
  ]
  tab = open_tab("/?traffic=77&limit=7")
  elsewhere = linked_state(tab)
  tab.visit("/")

  // A plain model of the tab's history, which has a page for each traffic that was chosen.
  var pages: List<List<Text>> = [linked_state(tab)], at = 0
  for turn in 1..=40 {
    step = steps[rng.below(steps.size)]
    to = match step {
      :back => at - 1
      :forward => at + 1
      else => at
    }

    if not (0 <= to < pages.size) { continue }
    before = traffic_shown(tab)
    take_step(tab, step, turn, edit rng)
    if to != at {
      expect linked_state(tab) == pages[to] and is_afresh(tab)
      at = to
    }

    if step is :try_one_of(_) | :deal_by_key | :write_name and traffic_shown(tab) != before {
      expect is_afresh(tab)
      at += 1
      pages.truncate(at)
      pages.push(linked_state(tab))
    }

    pages[at] = linked_state(tab)
  }

  for page in reverse [elsewhere] + pages[..at] {
    tab.back()
    expect linked_state(tab) == page and is_afresh(tab)
  }
}
