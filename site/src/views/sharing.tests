import test_tabs { BrowserTab, open_tab }

import ../rules/helpers as rules_helpers { airline_word }
import ./gestures { move_by_keys }
import ./helpers { delay_button }

with test_tabs

// What a button copies, after the site's own name.
fn copied_by(tab: BrowserTab, button: Str) -> Text {
  tab.click(button)
  link = tab.copied() else panic("nothing was copied")
  (scheme, some(rest)) = link.cut_text("://") else panic("that isn't a full link")
  expect scheme is "http" | "https" and not rest.starts_with("/")
  "/{rest.cut('/').1 else ""}"
}

test "the answer's link has everything, and the exercise's leaves out the order" {
  tab = open_tab("/?traffic={airline_word}&order=21435876&limit=2#challenge")
  expect not tab.is_visible("Copied")
  expect copied_by(tab, "Copy my answer") == "/?traffic={airline_word}&order=21435876&limit=2"
  expect tab.is_visible("Copied")
  expect copied_by(tab, "Copy the exercise") == "/?traffic={airline_word}&limit=2"
  expect tab.is_visible("Copied")
  move_by_keys(tab, 1, 2)
  expect not tab.is_visible("Copied")
  expect copied_by(tab, "Copy my answer") == "/?traffic={airline_word}&order=12435876&limit=2"
}

test "neither link has a bad value, which stays in the address" {
  tab = open_tab("/?traffic=77.&order=1234&limit=9&x=1")
  expect copied_by(tab, each("Copy my answer", "Copy the exercise")) == "/?traffic=morning"
  expect tab.address() == "/?traffic=77.&order=1234&limit=9&x=1"
}

test "“Copied” outlasts revealing the answer but not a delay, which the next link then has" {
  tab = open_tab("/?traffic=club&order=21345678&limit=2")
  tab.click("Copy my answer")
  tab.click("Reveal the best order")
  expect tab.is_visible("Copied")
  tab.click(delay_button("Robin"))
  expect not tab.is_visible("Copied")
  expect copied_by(tab, "Copy the exercise")
    == "/?traffic=Condor.S.0-Wren.L.30-Gull.M.50-Finch.L.80-Pipit.L.120-Raven.M.180-Heron.H.200-Robin.L.270&limit=2"
}
