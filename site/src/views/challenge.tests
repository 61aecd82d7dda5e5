import test_tabs { BrowserTab, css, open_tab }

import ./helpers { move_by_keys, names }

with test_tabs

fn verdict(tab: BrowserTab) -> Text { tab.texts(css(".verdict")).join("") }

test "the limit says how many orders it leaves" {
  tab = open_tab("/")
  expect tab.is_visible("Nobody moves more than 1 place")
  expect tab.is_visible("That allows 34 of the 40,320 possible orders.")
  tab.click("3 places")
  expect tab.is_visible("Nobody moves more than 3 places")
  expect tab.is_visible("That allows 2,069 of the 40,320 possible orders.")
}

test "those who moved too far, in either direction, are named until the limit allows it" {
  tab = open_tab("/")
  move_by_keys(tab, 1, 3)
  move_by_keys(tab, 8, 5)
  expect tab.texts(css(".flight small"))
    == ["up 1", "up 1", "back 2, too far", "stays", "up 3, too far", "back 1", "back 1", "back 1"]
  expect verdict(tab) == "Promise broken. You’ve moved Condor and Raven too far."
  tab.click("2 places")
  expect verdict(tab) == "Promise broken. You’ve moved Raven too far."
  tab.click("3 places")
  expect verdict(tab) == "Promise kept. You finish at 9:20, and there’s a faster way."
}

test "three swaps of the cards find the best order, and the timeline follows" {
  tab = open_tab("/")
  expect verdict(tab) == "Promise kept. You finish at 13:00, and there’s a faster way."
  for place in [1, 3, 7] {
    tab.press_in(css("#challenge li:nth-child({place}) .sortable-handle"), "space")
    tab.press("right")
    tab.press("space")
  }

  expect names(tab) == "Wren Condor Heron Finch Pipit Gull Raven Stork"
  expect tab.texts(css(".flight .place")).join(" ") == "1 2 3 4 5 6 7 8"
  expect verdict(tab)
    == "As fast as it gets. You finish at 10:00, and no order within this limit beats that."
}

test "an order that's faster than the limit allows is a broken promise, and not the fastest" {
  tab = open_tab("/")
  tab.click("2 places")
  tab.click("Reveal the best order")
  tab.click("Make it my order")
  expect verdict(tab)
    == "As fast as it gets. You finish at 9:20, and no order within this limit beats that."
  tab.click("1 place")
  expect verdict(tab) == "Promise broken. You’ve moved Gull and Finch too far."
  expect tab.texts(css(".flight.too-far b")) == ["Gull", "Finch"]
  tab.click("3 places")
  expect verdict(tab) == "Promise kept. You finish at 9:20, and there’s a faster way."
}

test "the verdict follows new traffic, and any order that ties with the best is as fast" {
  tab = open_tab("/")
  tab.click("Try Quiet night")
  fastest = "As fast as it gets. You finish at 14:40, and no order within this limit beats that."
  expect verdict(tab) == fastest
  move_by_keys(tab, 2, 3)
  expect names(tab).starts_with("Owl Wren Heron") and verdict(tab) == fastest
}
