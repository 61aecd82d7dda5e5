// That the address and the page always agree. Tests of Back and Forward are in back.tests.
import random
import test_tabs { css, open_blank_tab, open_tab, wait }

import ./rules/helpers as rules_helpers { airline_word }
import ./views/gestures { hold_by_keys, move_by_keys, open_on }
import ./views/helpers {
  board_button, figures, handle, limit_button, linked_state, names, notice_of, notices, times,
  title, verdict,
}

with test_tabs

type Step =
  | try_morning
  | try_club
  | deal
  | open_link
  | open_mistyped_link
  | jump_to_figure
  | back
  | forward
  | reload

// The title and the notices that belong with an address.
fn page_for(address: Str) -> (Text, List<Text>) {
  match address.cut('#').0.cut('=').1 {
    none | some("morning") => ("Morning rush", [])
    some("club") => ("Flying club", [])
    some(typo) if typo.ends_with(".") => ("Morning rush", [notice_of(typo)])
    some(deal) => ("Random traffic {deal}", [])
  }
}

// The steps come from a seed, since hundreds of generated runs would spend minutes loading pages.
test "however the reader gets to an address, the page shows the traffic that it names, or a notice" {
  set_time_limit(120s)
  var rng = random.new(each(1..=3))
  tab = open_tab("/")

  // Where the tab is in its history, so that it's never sent past either end.
  var at = 0, newest = 0
  for turn in 1..=40 {
    step = Step.all[rng.below(Step.all.size)]
    before = title(tab)
    match step {
      :try_morning => {
        tab.click(css(".exercises article:nth-child(1) button"))
        expect tab.address() == "/?traffic=morning"
      }
      :try_club => tab.click(css(".exercises article:nth-child(2) button"))
      :deal => tab.click("Deal new traffic")
      :open_link | :open_mistyped_link => {
        tab.visit(if step == :open_link { "/?traffic={turn}" } else { "/?traffic={turn}." })
        at += 1
        newest = at
      }
      :jump_to_figure => {
        tab.visit("{tab.address().cut('#').0}#figure-{turn}")
        at += 1
        newest = at
      }
      :back if at > 0 => {
        tab.back()
        at -= 1
      }
      :forward if at < newest => {
        tab.forward()
        at += 1
      }
      :back | :forward => continue
      :reload => tab.reload()
    }

    if step is :try_morning | :try_club | :deal and title(tab) != before {
      at += 1
      newest = at
    }

    expect (title(tab), notices(tab)) == page_for(tab.address())
  }
}

test "a reload keeps the traffic, the order and the limit, but not the answer or Undo" {
  tab = open_tab("/?traffic={airline_word}")
  tab.click("2 places")
  tab.click("Reveal the best order")
  tab.click("Make it my order")
  expect tab.address() == "/?traffic={airline_word}&order=21435876&limit=2"
  tab.reload()
  expect names(tab) == "BAW12 UAE7 DAL9 N45X GABCD N8 EZY3 KLM60"
  expect verdict(tab).starts_with("As fast as it gets. You finish at 9:30")
  expect tab.is_visible("Reveal the best order") and tab.is_disabled(board_button("Undo"))
}

test "every change rewrites the address, but a held row doesn't" {
  set_time_limit(120s)
  tab = open_tab("/?traffic=night")
  tab.visit("/?traffic=morning&order=23145678")
  expect names(tab).starts_with("Wren Finch Condor") and times(tab).starts_with("0:10 1:10 2:10")
  expect figures(tab).starts_with("11:00 ")
  expect verdict(tab) == "Promise broken. Condor is too far from its turn."
  tab.click("2 places")
  expect tab.address() == "/?traffic=morning&order=23145678&limit=2"
  tab.click(board_button("Start over"))
  expect tab.address() == "/?traffic=morning&limit=2"
  tab.click(board_button("Undo"))
  expect tab.address() == "/?traffic=morning&order=23145678&limit=2"
  expect tab.is_disabled(board_button("Undo"))
  hold_by_keys(tab, 1, 2)
  expect tab.address() == "/?traffic=morning&order=23145678&limit=2"
  tab.press("space")
  expect tab.address() == "/?traffic=morning&order=32145678&limit=2"

  // None of that was a step for Back.
  tab.back()
  expect tab.address() == "/?traffic=night"
}

test "a change moves neither the page nor the focus, even as a notice goes" {
  set_time_limit(120s)
  tab = open_on(:mouse, address: each("/#challenge", "/?order=1&limit=9#challenge"), width: 1200)
  wait(100ms)
  top = tab.bounding_box(css("#challenge")).y
  tab.click("2 places")
  wait(100ms)
  expect tab.is_focused("2 places") and (tab.bounding_box(css("#challenge")).y - top).abs() < 1.0
  move_by_keys(tab, 1, 2, figure: "#challenge")
  wait(1s)
  expect tab.address() == "/?traffic=morning&order=21345678&limit=2"
  expect tab.is_focused(handle("#challenge", 2))
  expect (tab.bounding_box(css("#challenge")).y - top).abs() < 1.0
}

type Change = move | delay | undo | limit | edit_traffic | other_traffic | bad_link | jump | back

test "whatever the reader does, the address opens the same page for someone else" {
  set_time_limit(180s)
  var rng = random.new(each(1..=2))
  tab = open_tab("/?traffic=0&order=0&limit=00")
  teacher = open_blank_tab(browser: "teacher")
  var depth = 0
  for turn in 1..=30 {
    match Change.all[rng.below(Change.all.size)] {
      :move => move_by_keys(tab, 1 + rng.below(3), 1 + rng.below(3))
      :delay => tab.click(css("#board li:nth-child({1 + rng.below(8)}) .delay"))
      :undo if tab.is_enabled(board_button("Undo")) => tab.click(board_button("Undo"))
      :limit => tab.click(limit_button(rng.below(4)))
      :edit_traffic => {
        tab.click("Edit this traffic")
        tab.type("Ready time {1 + rng.below(8)}", "{rng.below(3)}:00")
        tab.click("Use this traffic")
      }
      :other_traffic => tab.click(css(".exercises article:nth-child({1 + rng.below(4)}) button"))
      :bad_link => {
        tab.visit(
          "/?{["traffic", "ORDER", "Limit"][rng.below(3)]}=%23+{turn}&order=87654321&limit=2"
        )
        depth += 1
      }
      :jump => {
        tab.visit("{tab.address().cut('#').0}#figure-{turn}")
        depth += 1
      }
      :back if depth > 0 => {
        tab.back()
        depth -= 1
      }
      :undo | :back => continue
    }

    teacher.visit(tab.address())
    teacher.reload()
    expect linked_state(teacher) == linked_state(tab)
  }
}
