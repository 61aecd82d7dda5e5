import clock { FakeRandom }
import test_tabs { css, open_tab }

import ./gestures { move_by_keys }
import ./helpers { board_button, delay_button, figures, names, title }

with test_tabs

test "new traffic starts afresh, but keeps the limit" {
  tab = open_tab("/")
  move_by_keys(tab, 1, 2)
  tab.click("2 places")
  tab.click("Reveal the best order")
  tab.click("Try Flying club")
  expect names(tab) == "Condor Wren Gull Finch Pipit Raven Heron Robin"
  expect tab.is_disabled(board_button("Undo")) and tab.is_visible("Reveal the best order")
  expect tab.is_visible("Nobody moves more than 2 places")
  expect tab.is_focused(css("#board"))
}

test "going back to the same traffic keeps the reader's work" {
  tab = open_tab("/")
  move_by_keys(tab, 1, 2)
  tab.click("Back to Morning rush")
  expect names(tab).starts_with("Wren Condor")
}

test "the flying club can save three minutes without delaying anyone, as its card says" {
  tab = open_tab("/?traffic=club")
  tab.click("Reveal the best order")
  expect tab.is_visible("1 place: saves 3:00, worst setback 0:00")
}

test "no limit saves a second on a quiet night, as its card says" {
  tab = open_tab("/")
  tab.click("Try Quiet night")
  tab.click("Reveal the best order")
  expect tab.texts(css(".chart .half")).join("") == "0:00".repeat(16)
}

test "a link to random traffic gives someone else the same aircraft" {
  tab = open_tab("/")
  tab.click("Deal new traffic")
  first_deal = names(tab)
  tab.click("Deal new traffic")
  expect names(tab) != first_deal
  student = open_tab(tab.address(), browser: "student")
  expect student.texts(css(".strip")) == tab.texts(css(".strip"))
}

test "a link on a handout opens the flights that it always has" {
  tab = open_tab("/?traffic=77")
  expect title(tab) == "Random traffic 77"
  expect names(tab) == "Raven Robin Heron Pelican Pipit Owl Wren Condor"
  expect tab.texts(css(".strip .who small")).join(" ")
    == "Medium Light Heavy Super Light Medium Light Super"
  for row, ready in ["0:00", "0:40", "1:10", "2:10", "2:20", "2:40", "2:50", "3:30"] {
    expect tab.name_of(css("#board li:nth-child({row + 1}) .lane")).starts_with("Ready at {ready},")
  }
}

test "a mistyped link opens the morning rush" {
  expect title(open_tab("/?traffic=99999")) == "Morning rush"
}

test "Back from a link to one figure shows the traffic that's in the address again" {
  tab = open_tab("/?traffic=77")
  tab.visit("/?traffic=77#race")
  tab.click("Try Flying club")
  for address in ["/?traffic=77#race", "/?traffic=77"] {
    tab.back()
    expect tab.address() == address
    expect title(tab) == "Random traffic 77"
  }
}

test "a link to one figure of the same traffic keeps the reader's work, and so does Back" {
  tab = open_tab("/")
  tab.click("Try Flying club")
  move_by_keys(tab, 1, 2)
  tab.visit("/?traffic=club&order=21345678#race")
  expect names(tab).starts_with("Wren Condor")
  tab.back()
  expect names(tab).starts_with("Wren Condor") and tab.is_enabled(board_button("Undo"))
}

// Deals from this address, with dice that fall the same way on every call.
fn dealt_from(address: Str) -> Text {
  with Random = FakeRandom() {
    tab = open_tab(address)
    tab.click("Deal new traffic")
    tab.address()
  }
}

test "a new deal is new even if the dice give the one that's already on the page" {
  dealt = dealt_from("/")
  expect dealt_from("/?traffic=club") == dealt
  expect dealt_from(dealt) != dealt
}

test "Back from a deal gives the flights, order and limit from before it, and Forward returns" {
  typed = "BAW12.H.0-N1.L.20-DLH4.M.60-N2.L.90-UAE7.S.120-EZY9.M.150-N3.L.200-AFR3.H.240"
  tab = open_tab("/?traffic={typed}")
  move_by_keys(tab, 2, 1)
  tab.click("2 places")
  tab.click("Reveal the best order")
  tab.click("Deal new traffic")
  tab.click("4 places")
  dealt = (title(tab), tab.texts(css(".strip")))
  tab.back()
  expect title(tab) == "Custom traffic"
  expect names(tab) == "N1 BAW12 DLH4 N2 UAE7 EZY9 N3 AFR3"
  expect tab.is_visible("Nobody moves more than 2 places")
  shown = tab.texts(css("#board .score .figure"))
  expect (shown[0], shown[3]) == ("10:40", "29:00")
  expect tab.is_visible("Reveal the best order") and tab.is_disabled(board_button("Undo"))
  tab.forward()
  expect (title(tab), tab.texts(css(".strip"))) == dealt
  expect tab.is_visible("Nobody moves more than 4 places")
}

test "each change of traffic is one step for Back, and nothing else is" {
  tab = open_tab("/?traffic=77")
  tab.visit("/")
  tab.click(delay_button("Finch"))
  tab.click("Try Flying club")
  tab.click("Back to Flying club")
  move_by_keys(tab, 1, 2)
  tab.click("Try Quiet night")
  tab.back()
  expect title(tab) == "Flying club"
  expect names(tab) == "Wren Condor Gull Finch Pipit Raven Heron Robin"
  tab.back()
  expect title(tab) == "Custom traffic"
  expect tab.texts(css(".strip .ready"))[2] == "1:00" and figures(tab).ends_with(" 45:40 0:00")
  tab.back()
  expect tab.address() == "/?traffic=77"
}
