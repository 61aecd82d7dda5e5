import random
import test_tabs { css, open_tab }

type Step = try_club | deal | open_link | jump_to_figure | back | forward | reload

fn traffic_named_by(address: Str) -> Text {
  match address.cut('#').0.cut('=').1 {
    none => "Morning rush"
    some("club") => "Flying club"
    some(deal) => "Random traffic {deal}"
  }
}

// The steps come from a seed, since hundreds of generated runs would spend minutes loading pages.
test "however the reader gets to an address, the page shows the traffic that it names"
    with test_tabs {
  set_time_limit(120s)
  var rng = random.new(each(1..=3))
  tab = open_tab("/")

  // Where the tab is in its history, so that it's never sent past either end.
  var at = 0, newest = 0
  for turn in 1..=40 {
    match Step.all[rng.below(Step.all.size)] {
      :try_club => tab.click(css(".exercises article:nth-child(2) button"))
      :deal => tab.click("Deal new traffic")
      :open_link => {
        tab.visit("/?traffic={turn}")
        at += 1
        newest = at
      }
      :jump_to_figure => {
        tab.visit("{tab.address().cut('#').0}#figure-{turn}")
        at += 1
        newest = at
      }
      :back if at > 0 => {
        tab.back()
        at -= 1
      }
      :forward if at < newest => {
        tab.forward()
        at += 1
      }
      :back | :forward => continue
      :reload => tab.reload()
    }

    expect tab.texts(css("#board h3")) == [traffic_named_by(tab.address())]
  }
}
