import random
import test_tabs { BrowserTab, css, open_tab }

import ../rules/helpers as rules_helpers { airline_word }
import ./gestures { move_by_keys }
import ./helpers { delay_button, names, verdict }

with test_tabs

test "the limit says how many orders it leaves" {
  tab = open_tab("/")
  expect tab.is_visible("Nobody moves more than 1 place")
  expect tab.is_visible("That allows 34 of the 40,320 possible orders.")
  tab.click("3 places")
  expect tab.is_visible("Nobody moves more than 3 places")
  expect tab.is_visible("That allows 2,069 of the 40,320 possible orders.")
}

test "each card names its weight" {
  tab = open_tab("/?traffic={airline_word}&order=51234678")
  expect tab.texts(css(".flight :is(b, .weight)")).join(" ")
    == "GABCD Light UAE7 Super BAW12 Heavy N45X Light DAL9 Medium KLM60 Heavy EZY3 Medium N8 Light"
}

test "those who moved too far, in either direction, are named until the limit allows it" {
  tab = open_tab("/")
  move_by_keys(tab, 1, 3)
  move_by_keys(tab, 8, 5)
  expect tab.texts(css(".flight small"))
    == ["up 1", "up 1", "back 2, too far", "stays", "up 3, too far", "back 1", "back 1", "back 1"]
  expect verdict(tab) == "Promise broken. Condor and Raven are too far from their turns."
  tab.click("2 places")
  expect verdict(tab) == "Promise broken. Raven is too far from its turn."
  tab.click("3 places")
  expect verdict(tab) == "Promise kept. You finish at 9:20, and there’s a faster way."
}

test "three swaps of the cards find the best order, and the timeline follows" {
  tab = open_tab("/")
  expect verdict(tab) == "Promise kept. You finish at 13:00, and there’s a faster way."
  for place in [1, 3, 7] { move_by_keys(tab, place, place + 1, figure: "#challenge") }
  expect names(tab) == "Wren Condor Heron Finch Pipit Gull Raven Stork"
  expect tab.texts(css(".flight .place")).join(" ") == "1 2 3 4 5 6 7 8"
  expect verdict(tab)
    == "As fast as it gets. You finish at 10:00, and no order within this limit beats that."
}

test "an order that's faster than the limit allows is a broken promise, and not the fastest" {
  tab = open_tab("/")
  tab.click("2 places")
  tab.click("Reveal the best order")
  tab.click("Make it my order")
  expect verdict(tab)
    == "As fast as it gets. You finish at 9:20, and no order within this limit beats that."
  tab.click("1 place")
  expect verdict(tab) == "Promise broken. Gull and Finch are too far from their turns."
  expect tab.texts(css(".flight.too-far b")) == ["Gull", "Finch"]
  tab.click("3 places")
  expect verdict(tab) == "Promise kept. You finish at 9:20, and there’s a faster way."
}

test "the verdict follows new traffic, and any order that ties with the best is as fast" {
  tab = open_tab("/")
  tab.click("Try Quiet night")
  fastest = "As fast as it gets. You finish at 14:40, and no order within this limit beats that."
  expect verdict(tab) == fastest
  move_by_keys(tab, 2, 3)
  expect names(tab).starts_with("Owl Wren Heron") and verdict(tab) == fastest
}

test "the verdict doesn't say that the reader moved an aircraft that only ran late" {
  tab = open_tab("/")
  for _ in 0..2 { tab.click(delay_button("Condor")) }
  expect verdict(tab) == "Promise broken. Condor is too far from its turn."
  tab.visit("/?order=23145678")
  expect verdict(tab) == "Promise broken. Condor is too far from its turn."
  tab.visit("/?order=21345678&limit=0")
  expect verdict(tab) == "Promise broken. Wren and Condor are too far from their turns."
}

// Those who are further than `limit` from their turn, going by the timeline's own ready times.
fn out_of_turn(tab: BrowserTab, limit: Int) -> List<Text> {
  ready = tab.texts(css(".strip .ready")).map(time => time.pad_start(5, fill: '0'))
  var found = List<Text>()
  for place, name in tab.texts(css(".strip .who b")) {
    turn = ready.count(time => time < ready[place])
    if (place - turn).abs() > limit { found.push(name) }
  }

  found
}

// No delay can make two of these ready together, so ready times alone give the turns.
const untied = "A.S.0-B.L.7-C.H.14-D.L.21-E.M.28-F.L.35-G.H.42-H.L.49"

test "the verdict says only who is out of turn, whether moves, delays or a link led to it" {
  set_time_limit(120s)
  var rng = random.new(1), sizes = Set<Int>()
  tab = open_tab("/")
  for _ in 0..8 {
    limit = rng.below(4)
    tab.visit("/?traffic={untied}&limit={limit}")
    for _ in 0..4 {
      match rng.below(3) {
        0 => move_by_keys(tab, 1 + rng.below(4), 1 + rng.below(4))
        1 => tab.click(css("#board li:nth-child({1 + rng.below(8)}) .delay"))
        else => tab.reload()
      }

      too_far = out_of_turn(tab, limit)
      sizes.add(min(too_far.size, 3))
      match too_far {
        [] => expect not verdict(tab).contains("broken")
        [one] => expect verdict(tab) == "Promise broken. {one} is too far from its turn."
        else => {
          (others, last) = (too_far[..too_far.size - 1].join(", "), too_far[too_far.size - 1])
          expect verdict(tab) == "Promise broken. {others} and {last} are too far from their turns."
        }
      }
    }
  }

  expect sizes.size == 4
}
