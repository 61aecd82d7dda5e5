// Every test of a lifted row or card belongs in this folder. These are of holding and dropping one,
// and each workaround has a file of its own.
import random
import test_tabs { BrowserTab, css, open_tab, wait }

import ../gestures { drag_in, hold_by_keys, hold_first_row_over_third, open_on }
import ../helpers { board_button, delay_button, first_come, limit_button, names, score, verdict }

with test_tabs

test "a drag shows its result before the drop, and keeps it afterward" {
  tab = open_tab("/")
  hold_first_row_over_third(tab)
  expect score(tab).starts_with("11:00, 2:00 sooner") and tab.is_disabled(board_button("Undo"))
  expect tab.name_of(css("#board .runway-bar")) == "Runway time: landing 7:00, wake 3:50, idle 0:10"
  expect tab.texts(css(".strip .gap small")) == ["1:50", "3:00", "2:00"]
  tab.pointer_up()
  expect names(tab) == "Wren Finch Condor Heron Pipit Gull Stork Raven"
  expect score(tab).starts_with("11:00, 2:00 sooner")
}

test "a drag that's canceled changes nothing" {
  tab = open_tab("/")
  hold_first_row_over_third(tab)
  tab.press("escape")
  tab.pointer_up()
  expect names(tab) == first_come
  expect score(tab).starts_with("13:00, no change") and tab.is_disabled(board_button("Undo"))
}

test "a finger can move a row, and a touch that's interrupted moves nothing" {
  tab = open_on(:finger, width: 375, height: 3200, has_motion: true)
  for is_interrupted in [true, false] {
    drag_in(tab, :finger, css(".strips"), (150.0, 20.0), (150.0, 75.0))
    if is_interrupted { tab.cancel_touch() } else { tab.finger_up() }
    wait(400ms)
    expect names(tab).starts_with(if is_interrupted { "Condor Wren" } else { "Wren Condor" })
  }
}

test "taking back a delay during a drag leaves the same aircraft in hand" {
  tab = open_tab("/")
  tab.click(delay_button("Condor"))
  hold_first_row_over_third(tab)
  tab.fire_event(board_button("Undo"), "click")
  tab.pointer_up()
  expect tab.address() == "/?traffic=morning&order=23145678"
}

// Each card's place, name and move, in order of the places that they show.
fn cards(tab: BrowserTab) -> List<Text> {
  tab.texts(css(".flight > :is(.place, b, small)")).chunks(3).map(card => card.join(" ")).sorted()
}

fn expect_condor_held_two_back(tab: BrowserTab) {
  expect cards(tab)[..4]
    == ["1 Wren up 1", "2 Finch up 1", "3 Condor back 2, too far", "4 Heron stays"]
  expect tab.texts(css(".flight.too-far b")) == ["Condor"]
  expect verdict(tab) == "Promise broken. Condor is too far from its turn."
}

fn expect_nothing_moved(tab: BrowserTab) {
  expect tab.texts(css(".flight small")) == List.filled(8, Text("stays"))
  expect verdict(tab) == "Promise kept. You finish at 13:00, and there’s a faster way."
  expect tab.is_disabled(css("#challenge button", text: "Undo"))
}

test "a card that's held by the keys says what dropping it would do, until Escape" {
  tab = open_tab("/")
  hold_by_keys(tab, 1, 3, figure: "#challenge")
  expect_condor_held_two_back(tab)
  tab.press("escape")
  expect_nothing_moved(tab)
}

test "so does one that's held by the mouse" {
  tab = open_on(:mouse, width: 1280, height: 3600, has_motion: true)
  drag_in(tab, :mouse, css(".cards"), (60.0, 60.0), (340.0, 60.0))
  wait(1s)
  expect_condor_held_two_back(tab)
  tab.press("escape")
  tab.pointer_up()
  expect_nothing_moved(tab)
}

test "so does one that's held by a finger, until the touch is interrupted" {
  tab = open_on(:finger, height: 5000, has_motion: true)
  drag_in(tab, :finger, css(".cards"), (40.0, 60.0), (235.0, 60.0))
  wait(1s)
  expect_condor_held_two_back(tab)
  tab.cancel_touch()
  expect_nothing_moved(tab)
}

// Cards are narrowest on a small phone, and where there's first room for eight to a row.
test "a held card grows to hold its words" {
  set_time_limit(120s)
  tab = open_on(:finger, has_motion: true)
  for width in [320, 390, 833] {
    tab.resize(width, 6000)
    card = tab.bounding_boxes(css(".flight"))[0]
    drag_in(tab, :finger, css(".cards"), (30.0, 60.0), (2.8 * card.width, 60.0))
    wait(1s)
    expect_condor_held_two_back(tab)
    expect tab.bounding_box(css(".too-far")).height <= tab.bounding_box(css(".lifted")).height + 1.0
    tab.cancel_touch()
    wait(1s)
  }
}

// All that a figure says, apart from its buttons. A held row may be anywhere in the document, so
// this is sorted.
fn readings(tab: BrowserTab, figure: Str) -> List<Text> {
  tab.texts(css("{figure} :is(.sortable-row, .score > div, .verdict)")).sorted()
}

test "in either list, holding a row shows what a drop gives, and changes nothing until then" {
  set_time_limit(120s)
  (figure, other) = each(("#board", "#challenge"), ("#challenge", "#board"))
  var rng = random.new(1)
  tab = open_tab("/")
  for _ in 0..16 {
    tab.click(limit_button(rng.below(8)))
    (before, elsewhere) = (readings(tab, figure), readings(tab, other))
    could_undo = tab.is_enabled(board_button("Undo"))
    (from, to) = (1 + rng.below(8), 1 + rng.below(8))
    for last_key in ["escape", "space"] {
      hold_by_keys(tab, from, to, figure: figure)
      held = readings(tab, figure)
      expect readings(tab, other) == elsewhere
      expect tab.is_enabled(board_button("Undo")) == could_undo
      tab.press(last_key)
      expect readings(tab, figure) == if last_key == "escape" { before } else { held }
    }
  }
}
