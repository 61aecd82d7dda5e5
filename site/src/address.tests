// That the address and the page always agree. Tests of Back and Forward are in back.tests.
import random
import test_tabs { css, open_blank_tab, open_tab, wait }

import ./rules/helpers as rules_helpers { airline_word }
import ./views/gestures { hold_by_keys, move_by_keys, open_on }
import ./views/helpers {
  board_button, figures, handle, linked_state, names, notice_of, notices, times, title, verdict,
}
import ./steps { Step, take_step }

with test_tabs

// The title and the notices that belong with an address.
fn page_for(address: Str) -> (Text, List<Text>) {
  match address.cut('#').0.cut('=').1 {
    none | some("morning") => ("Morning rush", [])
    some("club") => ("Flying club", [])
    some(typo) if typo.ends_with(".") => ("Morning rush", [notice_of(typo)])
    some(deal) => ("Random traffic {deal}", [])
  }
}

// The steps come from a seed, since hundreds of generated runs would spend minutes loading pages.
test "however the reader gets to an address, the page shows the traffic that it names, or a notice" {
  set_time_limit(120s)
  var rng = random.new(each(1..=3))
  steps: List<Step> = [
    :try_morning, :try_club, :deal,
    :open_link, :open_mistyped_link, :jump_to_figure,
    :back, :forward, :reload,
  ]
  tab = open_tab("/")

  // Where the tab is in its history, so that it's never sent past either end.
  var at = 0, newest = 0
  for turn in 1..=40 {
    step = steps[rng.below(steps.size)]
    if (step == :back and at == 0) or (step == :forward and at == newest) { continue }
    before = title(tab)
    take_step(tab, step, turn, edit rng)
    if step == :try_morning { expect tab.address() == "/?traffic=morning" }
    match step {
      :back => at -= 1
      :forward => at += 1
      :reload => {}
      :try_morning | :try_club | :deal if title(tab) == before => {}
      else => {
        at += 1
        newest = at
      }
    }

    expect (title(tab), notices(tab)) == page_for(tab.address())
  }
}

test "a reload keeps the traffic, the order and the limit, but not the answer or Undo" {
  tab = open_tab("/?traffic={airline_word}")
  tab.click("2 places")
  tab.click("Reveal the best order")
  tab.click("Make it my order")
  expect tab.address() == "/?traffic={airline_word}&order=21435876&limit=2"
  tab.reload()
  expect names(tab) == "BAW12 UAE7 DAL9 N45X GABCD N8 EZY3 KLM60"
  expect verdict(tab).starts_with("As fast as it gets. You finish at 9:30")
  expect tab.is_visible("Reveal the best order") and tab.is_disabled(board_button("Undo"))
}

test "every change rewrites the address, but a held row doesn't" {
  set_time_limit(120s)
  tab = open_tab("/?traffic=night")
  tab.visit("/?traffic=morning&order=23145678")
  expect names(tab).starts_with("Wren Finch Condor") and times(tab).starts_with("0:10 1:10 2:10")
  expect figures(tab).starts_with("11:00 ")
  expect verdict(tab) == "Promise broken. Condor is too far from its turn."
  tab.click("2 places")
  expect tab.address() == "/?traffic=morning&order=23145678&limit=2"
  tab.click(board_button("Start over"))
  expect tab.address() == "/?traffic=morning&limit=2"
  tab.click(board_button("Undo"))
  expect tab.address() == "/?traffic=morning&order=23145678&limit=2"
  expect tab.is_disabled(board_button("Undo"))
  hold_by_keys(tab, 1, 2)
  expect tab.address() == "/?traffic=morning&order=23145678&limit=2"
  tab.press("space")
  expect tab.address() == "/?traffic=morning&order=32145678&limit=2"

  // None of that was a step for Back.
  tab.back()
  expect tab.address() == "/?traffic=night"
}

test "a change drops other keys and the figure, but the answer and an unchanged form don't" {
  opened = "/?traffic=club&x=1#race"
  (buttons, address) = each(
    (["Reveal the best order", "1 place"], "/?traffic=club"),
    (["Reveal the best order", "Back to Flying club"], "/?traffic=club"),
    (["Reveal the best order", "Hide the best order"], opened),
    (["Edit this traffic", "Use this traffic"], opened),
  )

  tab = open_tab(opened)
  for button in buttons { tab.click(button) }
  expect tab.address() == address
}

test "a change moves neither the page nor the focus, even as a notice goes" {
  set_time_limit(120s)
  tab = open_on(:mouse, address: each("/#challenge", "/?order=1&limit=9#challenge"), width: 1200)
  wait(100ms)
  top = tab.bounding_box(css("#challenge")).y
  tab.click("2 places")
  wait(100ms)
  expect tab.is_focused("2 places") and (tab.bounding_box(css("#challenge")).y - top).abs() < 1.0
  move_by_keys(tab, 1, 2, figure: "#challenge")
  wait(1s)
  expect tab.address() == "/?traffic=morning&order=21345678&limit=2"
  expect tab.is_focused(handle("#challenge", 2))
  expect (tab.bounding_box(css("#challenge")).y - top).abs() < 1.0
}

test "whatever the reader does, the address opens the same page for someone else" {
  set_time_limit(180s)
  var rng = random.new(each(1..=2))
  steps: List<Step> = [
    :move, :delay, :undo, :limit,
    :write_time, :try_one_of(4),
    :open_link_with_a_bad_part, :jump_to_figure, :back,
  ]
  tab = open_tab("/?traffic=0&order=0&limit=00")
  teacher = open_blank_tab(browser: "teacher")
  var depth = 0
  for turn in 1..=30 {
    step = steps[rng.below(steps.size)]
    if step == :back and depth == 0 { continue }
    take_step(tab, step, turn, edit rng)
    if step is :open_link_with_a_bad_part | :jump_to_figure { depth += 1 }
    if step == :back { depth -= 1 }
    teacher.visit(tab.address())
    teacher.reload()
    expect linked_state(teacher) == linked_state(tab)
  }
}
