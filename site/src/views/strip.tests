import test_tabs { BrowserTab, css, open_tab, wait }

import ./gestures { move_by_keys, open_on }
import ./helpers {
  board_button, delay_button, figures, first_come, names, notices, ready_times, times, title,
  verdict,
}

with test_tabs

test "a delay makes one aircraft ready later, and Undo brings back the traffic" {
  tab = open_tab("/")
  expect tab.texts(css(".strip button")) == List.filled(8, "+0:30")
  tab.click("Delay Finch by 0:30")
  expect ready_times(tab) == "0:00 0:10 1:00 1:20 1:40 2:00 2:50 3:20"
  expect times(tab) == "0:00 4:00 5:00 6:00 9:00 10:00 11:00 13:00"
  expect title(tab) == "Custom traffic" and figures(tab) == "13:00 6:00 0:00 45:40 0:00"
  expect tab.address()
    == "/?traffic=Condor.S.0-Wren.L.10-Finch.L.60-Heron.H.80-Pipit.L.100-Gull.M.120-Stork.H.170-Raven.M.200"
  expect tab.is_visible("Reveal the best order")
  tab.click(board_button("Undo"))
  expect title(tab) == "Morning rush" and figures(tab) == "13:00 6:00 0:00 46:10 0:00"
  expect tab.address() == "/?traffic=morning" and tab.is_disabled(board_button("Undo"))
}

test "a delay keeps the order, the limit and the answer, and works them all out again" {
  tab = open_tab("/?traffic=club&order=13245867&limit=2")
  expect times(tab) == "0:00 2:20 4:00 5:00 6:00 7:00 8:00 9:00"
  expect tab.has_text(css(".verdict"), "As fast as it gets.")
  tab.click("Reveal the best order")
  tab.click(delay_button("Condor"))
  expect names(tab) == "Condor Gull Wren Finch Pipit Robin Raven Heron"
  expect times(tab) == "0:30 2:50 4:30 5:30 6:30 7:30 8:30 9:30"
  expect ready_times(tab).starts_with("0:30 0:50 0:30")
  expect tab.texts(css(".flight small"))[0] == "stays"
  expect verdict(tab) == "Promise kept. You finish at 9:30, and there’s a faster way."
  expect tab.is_visible("The best order within 2 places")
  expect tab.texts(css(".outcomes .who b"))[0] == "Wren"
  best = tab.texts(css("#answer .figure"))
  expect (best[0], best[4]) == ("9:10", "1:00")
}

test "Undo takes back delays and moves alike, and Start over resets only the order" {
  tab = open_tab("/")
  move_by_keys(tab, 2, 1)
  tab.click(delay_button("Raven"))
  expect figures(tab) == "13:10 6:00 0:10 44:00 1:10"
  tab.click(board_button("Start over"))
  expect figures(tab) == "13:00 6:00 0:00 45:40 0:00" and ready_times(tab).ends_with(" 3:50")
  tab.click(board_button("Undo"))
  expect names(tab).starts_with("Wren Condor") and title(tab) == "Custom traffic"
  tab.click(board_button("Undo"))
  expect names(tab).starts_with("Wren Condor") and title(tab) == "Morning rush"
  expect figures(tab) == "13:10 6:00 0:10 44:30 1:10"
  tab.click(board_button("Undo"))
  expect names(tab) == first_come and tab.is_disabled(board_button("Undo"))
}

test "a delay clears the notices and the form, and other traffic still starts afresh" {
  tab = open_tab("/?traffic=77.&limit=9")
  tab.click("Edit this traffic")
  expect notices(tab).size == 2 and tab.is_visible("Use this traffic")
  tab.click(delay_button("Stork"))
  expect notices(tab) == [] and not tab.is_visible("Use this traffic")
  expect tab.is_focused(delay_button("Stork"))
  expect tab.address()
    == "/?traffic=Condor.S.0-Wren.L.10-Finch.L.30-Heron.H.80-Pipit.L.100-Gull.M.120-Stork.H.200-Raven.M.200"
  tab.click("Try Morning rush")
  expect ready_times(tab).ends_with(" 2:50 3:20") and tab.is_disabled(board_button("Undo"))
}

test "taking back a delay discards the form too, and doesn't bring back the notices" {
  tab = open_tab("/?traffic=77.&limit=9")
  expect notices(tab).size == 2
  tab.click(delay_button("Finch"))
  tab.click("Edit this traffic")
  expect tab.is_visible("Use this traffic")
  tab.click(board_button("Undo"))
  expect title(tab) == "Morning rush" and not tab.is_visible("Use this traffic")
  expect notices(tab) == [] and tab.address() == "/?traffic=morning"
}

test "the form opens with the delay in it, and new flights from it start afresh" {
  tab = open_tab("/")
  tab.click(delay_button("Condor"))
  tab.click("Edit this traffic")
  expect tab.value("Name 2") == "Condor" and tab.value("Ready time 2") == "0:30"
  tab.type("Ready time 2", "0:20")
  tab.click("Use this traffic")
  expect names(tab).starts_with("Wren Condor") and tab.is_disabled(board_button("Undo"))
}

test "an aircraft that loses its turn keeps its row, its place and the focus" {
  tab = open_tab("/")
  tab.focus(delay_button("Condor"))
  for _ in 0..2 {
    tab.press("enter")
    expect names(tab) == first_come and tab.is_focused(delay_button("Condor"))
  }

  expect ready_times(tab) == "1:00 0:10 0:30 1:20 1:40 2:00 2:50 3:20"
  expect tab.texts(css(".flight small"))[..4] == ["up 2, too far", "back 1", "back 1", "stays"]
  expect verdict(tab) == "Promise broken. Condor is too far from its turn."
  expect tab.address()
    == "/?traffic=Wren.L.10-Finch.L.30-Condor.S.60-Heron.H.80-Pipit.L.100-Gull.M.120-Stork.H.170-Raven.M.200&order=31245678"
  move_by_keys(tab, 1, 3)
  expect names(tab).starts_with("Wren Finch Condor") and tab.is_disabled(board_button("Start over"))
}

fn delay_limit(tab: BrowserTab) -> Text { tab.texts(css(".delay-limit")).join("") }

test "a delay that would pass 20:00 changes nothing, and the page says why" {
  early = "A.L.0-B.L.0-C.L.0-D.L.0-E.L.0-F.L.0"
  tab = open_tab("/?traffic={early}-G.L.1141-H.L.1170")
  expect delay_limit(tab) == "" and tab.attribute(delay_button("H"), "aria-disabled") == "false"
  for name in ["G", "H"] {
    tab.press_in(delay_button(name), "enter")
    tab.press("enter")
    expect tab.is_focused(delay_button(name))
    expect tab.attribute(delay_button(name), "aria-disabled") == "true"
  }

  expect ready_times(tab).ends_with(" 19:31 20:00")
  expect tab.address() == "/?traffic={early}-G.L.1171-H.L.1200"
  expect delay_limit(tab)
    == "G and H can’t be delayed any more, since the latest ready time is 20:00."
  for _ in 0..2 { tab.click(board_button("Undo")) }
  expect delay_limit(tab) == "" and tab.is_disabled(board_button("Undo"))
}

test "the essay invites a delay, and says that it can cost a turn" {
  expect open_tab("/").has_text(
    css("#board ~ p"),
    "see whether your order survives. Turns go by ready time, so a late aircraft can lose its turn.",
  )
}

test "the button stays under the pointer as the form and the notices go" {
  tab = open_on(:mouse, address: "/?traffic=77.&limit=9", width: each(390, 1200))
  tab.click("Edit this traffic")
  tab.hover(delay_button("Stork"))
  before = tab.bounding_box(delay_button("Stork"))
  tab.click(delay_button("Stork"))
  wait(1s)
  expect (tab.bounding_box(delay_button("Stork")).y - before.y).abs() < 2.0
}
