// What a reader can do, for the generated walks in address.tests and back.tests. Each walk has its
// own choice of steps, and its own idea of what the page should then show.
import random
import test_tabs { BrowserTab, css }

import ./views/gestures { move_by_keys }
import ./views/helpers { board_button, limit_button }

// A step draws its own details, such as which row to move.
pub type Step =
  | move
  | delay
  | undo
  | start_over
  | limit
  | toggle_answer
  | try_morning
  | try_club
  | try_one_of(cards: Int)  // One of the first so many exercises, of which the fourth is a deal.
  | deal
  | deal_by_key
  | write_name
  | write_time
  | write_nothing
  | open_link
  | open_mistyped_link
  | open_link_with_a_bad_part
  | jump_to_figure
  | back
  | forward
  | reload

// `turn` makes each link differ from the last. A button that's disabled is left alone, but it's for
// the walk to keep Back and Forward within the tab's history.
pub fn take_step(tab: BrowserTab, step: Step, turn: Int, edit rng: random.Rng) {
  match step {
    :move => move_by_keys(tab, 1 + rng.below(3), 1 + rng.below(3))
    :delay => tab.click(css("#board li:nth-child({1 + rng.below(8)}) .delay"))
    :undo => click_if_enabled(tab, board_button("Undo"))
    :start_over => click_if_enabled(tab, board_button("Start over"))
    :limit => tab.click(limit_button(rng.below(4)))
    :toggle_answer => tab.click(css(".verdict + button"))
    :try_morning => tab.click(exercise_button(1))
    :try_club => tab.click(exercise_button(2))
    :try_one_of(cards) => tab.click(exercise_button(1 + rng.below(cards)))
    :deal => tab.click("Deal new traffic")
    :deal_by_key => tab.press_in("Deal new traffic", "enter")
    :write_name | :write_time | :write_nothing => {
      tab.click("Edit this traffic")
      if step == :write_name { tab.type("Name {1 + rng.below(8)}", "N{rng.below(1000)}") }
      if step == :write_time {
        tab.type("Ready time {1 + rng.below(8)}", "{rng.below(3)}:00")
      }

      tab.click("Use this traffic")
    }
    :open_link => tab.visit("/?traffic={turn}")
    :open_mistyped_link => tab.visit("/?traffic={turn}.")
    :open_link_with_a_bad_part => {
      key = ["traffic", "ORDER", "Limit"][rng.below(3)]
      tab.visit("/?{key}=%23+{turn}&order=87654321&limit=2")
    }
    :jump_to_figure => tab.visit("{tab.address().cut('#').0}#figure-{turn}")
    :back => tab.back()
    :forward => tab.forward()
    :reload => tab.reload()
  }
}

fn exercise_button(card: Int) -> Text { css(".exercises article:nth-child({card}) button") }

fn click_if_enabled(tab: BrowserTab, button: Str) {
  if tab.is_enabled(button) { tab.click(button) }
}
