import random
import test_tabs { css, open_tab }

import ./views/helpers { notice_of, notices }

type Step =
  | try_morning
  | try_club
  | deal
  | open_link
  | open_mistyped_link
  | jump_to_figure
  | back
  | forward
  | reload

// The heading and the notices that belong with an address.
fn page_for(address: Str) -> (List<Text>, List<Text>) {
  match address.cut('#').0.cut('=').1 {
    none | some("morning") => (["Morning rush"], [])
    some("club") => (["Flying club"], [])
    some(typo) if typo.ends_with(".") => (["Morning rush"], [notice_of(typo)])
    some(deal) => (["Random traffic {deal}"], [])
  }
}

// The steps come from a seed, since hundreds of generated runs would spend minutes loading pages.
test "however the reader gets to an address, the page shows the traffic that it names, or a notice"
    with test_tabs {
  set_time_limit(120s)
  var rng = random.new(each(1..=3))
  tab = open_tab("/")

  // Where the tab is in its history, so that it's never sent past either end.
  var at = 0, newest = 0
  for turn in 1..=40 {
    step = Step.all[rng.below(Step.all.size)]
    match step {
      :try_morning => {
        tab.click(css(".exercises article:nth-child(1) button"))
        expect tab.address() == "/?traffic=morning"
      }
      :try_club => tab.click(css(".exercises article:nth-child(2) button"))
      :deal => tab.click("Deal new traffic")
      :open_link | :open_mistyped_link => {
        tab.visit(if step == :open_link { "/?traffic={turn}" } else { "/?traffic={turn}." })
        at += 1
        newest = at
      }
      :jump_to_figure => {
        tab.visit("{tab.address().cut('#').0}#figure-{turn}")
        at += 1
        newest = at
      }
      :back if at > 0 => {
        tab.back()
        at -= 1
      }
      :forward if at < newest => {
        tab.forward()
        at += 1
      }
      :back | :forward => continue
      :reload => tab.reload()
    }

    expect (tab.texts(css("#board h3")), notices(tab)) == page_for(tab.address())
  }
}
