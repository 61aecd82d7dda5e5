import clock { FakeRandom }
import test_tabs { css, open_tab }

import ./gestures { move_by_keys }
import ./helpers { board_button, names, title }

with test_tabs

test "new traffic starts afresh, but keeps the limit" {
  tab = open_tab("/")
  move_by_keys(tab, 1, 2)
  tab.click("2 places")
  tab.click("Reveal the best order")
  tab.click("Try Flying club")
  expect names(tab) == "Condor Wren Gull Finch Pipit Raven Heron Robin"
  expect tab.is_disabled(board_button("Undo")) and tab.is_visible("Reveal the best order")
  expect tab.is_visible("Nobody moves more than 2 places")
  expect tab.is_focused(css("#board"))
}

test "going back to the same traffic keeps the reader's work" {
  tab = open_tab("/")
  move_by_keys(tab, 1, 2)
  tab.click("Back to Morning rush")
  expect names(tab).starts_with("Wren Condor")
}

test "the flying club can save three minutes without delaying anyone, as its card says" {
  tab = open_tab("/?traffic=club")
  tab.click("Reveal the best order")
  expect tab.is_visible("1 place: saves 3:00, worst setback 0:00")
}

test "no limit saves a second on a quiet night, as its card says" {
  tab = open_tab("/")
  tab.click("Try Quiet night")
  tab.click("Reveal the best order")
  expect tab.texts(css(".chart .half")).join("") == "0:00".repeat(16)
}

test "a link to random traffic gives someone else the same aircraft" {
  tab = open_tab("/")
  tab.click("Deal new traffic")
  first_deal = names(tab)
  tab.click("Deal new traffic")
  expect names(tab) != first_deal
  student = open_tab(tab.address(), browser: "student")
  expect student.texts(css(".strip")) == tab.texts(css(".strip"))
}

test "a link on a handout opens the flights that it always has" {
  tab = open_tab("/?traffic=77")
  expect title(tab) == "Random traffic 77"
  expect names(tab) == "Raven Robin Heron Pelican Pipit Owl Wren Condor"
  expect tab.texts(css(".strip .who small")).join(" ")
    == "Medium Light Heavy Super Light Medium Light Super"
  for row, ready in ["0:00", "0:40", "1:10", "2:10", "2:20", "2:40", "2:50", "3:30"] {
    expect tab.name_of(css("#board li:nth-child({row + 1}) .lane")).starts_with("Ready at {ready},")
  }
}

test "a mistyped link opens the morning rush" {
  expect title(open_tab("/?traffic=99999")) == "Morning rush"
}

// Deals from this address, with dice that fall the same way on every call.
fn dealt_from(address: Str) -> Text {
  with Random = FakeRandom() {
    tab = open_tab(address)
    tab.click("Deal new traffic")
    tab.address()
  }
}

test "a new deal is new even if the dice give the one that's already on the page" {
  dealt = dealt_from("/")
  expect dealt_from("/?traffic=club") == dealt
  expect dealt_from(dealt) != dealt
}
