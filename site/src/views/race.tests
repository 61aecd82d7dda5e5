import test_tabs { BrowserTab, css, open_tab, role, wait }

import ./gestures { move_by_keys }

with test_tabs

fn tallies(tab: BrowserTab) -> List<Text> { tab.texts(css(".tally")) }

fn timer(tab: BrowserTab) -> Text { tab.texts(role(:timer)).join("") }

test "each runway counts its own landings, and the best order joins once it's revealed" {
  tab = open_tab("/")
  move_by_keys(tab, 1, 3)
  expect tallies(tab) == ["1 of 8 landed", "0 of 8 landed"]
  tab.click("Reveal the best order")
  tab.type("Clock", "600")
  expect timer(tab) == "10:00"
  expect tallies(tab) == ["6 of 8 landed", "7 of 8 landed", "All landed by 10:00"]
}

test "the race runs until the slowest order has landed, and can be played again" {
  tab = open_tab("/")
  tab.set_frame_rate(10)
  move_by_keys(tab, 8, 1)
  tab.click("Play")
  wait(14s)
  expect tallies(tab) == ["All landed by 13:00", "6 of 8 landed"]
  wait(3s)
  expect timer(tab) == "15:20"
  tab.click("Play")
  wait(1s)
  expect tallies(tab) == ["1 of 8 landed", "0 of 8 landed"]
}

test "pausing or moving the clock stops the race where it is" {
  tab = open_tab("/")
  tab.click("Play")
  wait(2s)
  tab.click("Pause")
  paused_at = timer(tab)
  wait(2s)
  expect timer(tab) == paused_at and paused_at != "0:00"
  tab.click("Play")
  tab.type("Clock", "300")
  wait(2s)
  expect timer(tab) == "5:00"
}

test "changing an order in the middle of a race rewinds it" {
  tab = open_tab("/")
  tab.click("Play")
  wait(2s)
  move_by_keys(tab, 1, 2)
  wait(1s)
  expect timer(tab) == "0:00" and tab.is_visible("Play")
}

test "the race rewinds only when one of its own runways changes" {
  tab = open_tab("/")
  tab.type("Clock", "300")
  tab.click("3 places")
  for button in ["Reveal the best order", "2 places", "Delay Raven by 0:30"] {
    expect timer(tab) == "5:00"
    tab.click(button)
    expect timer(tab) == "0:00"
    tab.type("Clock", "300")
  }
}

test "an aircraft reaches the runway at its landing time" {
  tab = open_tab("/")
  tab.type("Clock", "360")
  runway = tab.bounding_boxes(css("#race .tarmac"))[0]
  heron = tab.bounding_boxes(css("#race .aircraft:has(.weight-heavy)"))[0]
  expect (heron.x + heron.width / 2.0 - runway.x - runway.width).abs() < 1.0
}

test "each wake runs from its aircraft to the one that it holds back" {
  tab = open_tab("/")
  move_by_keys(tab, 1, 3)
  wait(1s)
  yours = "#race .lane:nth-child(3)"
  middles = tab.bounding_boxes(css("{yours} .aircraft")).map(box => box.x + box.width / 2.0)
  trails = tab.bounding_boxes(css("{yours} .trail"))
  expect trails.size == 3

  // These are the places of Condor, Heron and Stork.
  for i, leader in [2, 3, 6] {
    expect (trails[i].x - middles[leader]).abs() < 1.0
    expect (trails[i].x + trails[i].width - middles[leader + 1]).abs() < 1.0
  }
}

test "the best order's runway follows the limit" {
  tab = open_tab("/")
  tab.click("Reveal the best order")
  tab.click("3 places")
  tab.type("Clock", "780")
  expect tab.texts(css("#race .lane p b"))
    == ["First come, first served", "Your order", "Best within 3 places"]
  expect tallies(tab) == ["All landed by 13:00", "All landed by 13:00", "All landed by 8:50"]
}

test "the race runs at sixty times real speed, as the essay says" {
  tab = open_tab("/")
  tab.set_frame_rate(10)
  tab.click("Play")
  wait(1s)
  start = tab.value("Clock").to_int() else panic("the clock isn't a number")
  wait(10s)
  expect tab.value("Clock") == "{start + 600}"
}

test "names can still be read when a slow order squeezes the runways" {
  tab = open_tab("/?traffic=night")
  tab.resize(844, 800)
  move_by_keys(tab, 8, 1)
  wren = tab.bounding_boxes(css("#race small", text: "Wren"))[0]
  expect not wren.overlaps(tab.bounding_boxes(css("#race small", text: "Condor"))[0])
}
