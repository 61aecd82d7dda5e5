import random
import test_tabs { BrowserTab, css, open_tab }

import ./gestures { move_by_keys, open_on }
import ./helpers { handle, limit_button }

with test_tabs

// The figures that account for the runway's time.
fn runway_time(tab: BrowserTab, figure: Str) -> List<Text> {
  tab.texts(css("{figure} .score > div"))[..3]
}

test "holding everyone for the last aircraft shows as idle time" {
  tab = open_tab("/")
  expect runway_time(tab, "#board")
    == ["Last landing 13:00 no change", "Lost to wake 6:00 no change", "Idle 0:00 no change"]
  move_by_keys(tab, 8, 1)
  expect runway_time(tab, "#board")
    == ["Last landing 15:20 2:20 later", "Lost to wake 5:00 1:00 less", "Idle 3:20 3:20 more"]
}

test "the answer has its idle time too" {
  tab = open_tab("/")
  tab.click("Reveal the best order")
  expect runway_time(tab, "#answer")
    == ["Last landing 10:00 3:00 sooner", "Lost to wake 2:50 3:10 less", "Idle 0:10 0:10 more"]
}

test "on a quiet night, a move can turn idle time into wake" {
  tab = open_tab("/?traffic=night")
  expect runway_time(tab, "#board")
    == ["Last landing 14:40 no change", "Lost to wake 0:30 no change", "Idle 7:10 no change"]
  move_by_keys(tab, 2, 1)
  expect runway_time(tab, "#board")
    == ["Last landing 14:40 no change", "Lost to wake 1:30 1:00 more", "Idle 6:10 1:00 less"]
}

fn seconds(time: Str) -> Int {
  (minutes, rest) = time.cut(':')
  60 * (minutes.to_int() else panic("no minutes")) + (rest?.to_int() else panic("no seconds"))
}

// The time that's shown under a label, if there's such a figure.
fn seconds_under(tab: BrowserTab, figure: Str, label: Str) -> Int? {
  at = try tab.texts(css("{figure} .score dt")).find(label)
  seconds(tab.texts(css("{figure} .score .figure"))[at])
}

fn expect_to_add_up(tab: BrowserTab, figure: Str) {
  parts = ["Lost to wake", "Idle"].filter_map(label => seconds_under(tab, figure, label))
  expect seconds_under(tab, figure, "Last landing") == 420 + parts.sum()
}

test "the last landing is 7:00 plus the time lost to wake plus the idle time, even during a move" {
  set_time_limit(120s)
  tab = open_tab("/?traffic={each("morning", "night", "8443")}")
  tab.click("Reveal the best order")
  var rng = random.new(1)
  for limit in 0..8 {
    tab.click(limit_button(limit))
    expect_to_add_up(tab, "#answer")
    tab.press_in(handle("#board", 2 + rng.below(7)), "space")
    for key in List.filled(1 + rng.below(4), Text("up")) + ["space"] {
      tab.press(key)
      expect_to_add_up(tab, "#board")
    }
  }
}

test "the five figures fit, from a small phone up" {
  set_time_limit(120s)
  tab = open_on(:finger, has_motion: true)
  move_by_keys(tab, 8, 1)
  tab.click("Reveal the best order")
  for width in [320, 390, 705, 1200] {
    tab.resize(width, 800)
    expect tab.bounding_boxes(css(".score > div")).size == 10
    expect not tab.overflows_horizontally(css(".score, .score *"))
  }
}
