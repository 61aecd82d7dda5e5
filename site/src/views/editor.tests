import test_tabs { BrowserTab, css, open_tab }

import ../rules/helpers as rules_helpers { airline_word }
import ./gestures { move_by_keys }
import ./helpers { board_button, figures, names, notice_of, notices, times, title }

with test_tabs

fn is_open(tab: BrowserTab) -> Bool { tab.is_visible("Use this traffic") }

fn typed_rows(tab: BrowserTab) -> List<Text> {
  List.filled_by(
    8,
    at => ["Name", "Weight", "Ready time"].map(field => tab.value("{field} {at + 1}")).join(" "),
  )
}

// Each field that's marked as wrong, with the words that describe it.
fn complaints(tab: BrowserTab) -> List<Text> {
  var found = List<Text>()
  for row in 1..=8 {
    for field in ["Name {row}", "Ready time {row}"] {
      if tab.attribute(field, "aria-invalid") != "true" { continue }
      id = tab.attribute(field, "aria-describedby") else panic("a wrong field doesn't say why")
      found.push("{field}: {tab.texts(css("#{id}")).join("")}")
    }
  }

  found
}

const not_a_name = "A name needs 1 to 7 letters (A to Z) or digits, and nothing else."
const not_a_time = "Write the time as m:ss, like 2:05, with seconds from 00 to 59."

test "what if Condor were a Medium?" {
  tab = open_tab("/")
  tab.click("Edit this traffic")
  tab.type("Weight 1", "Medium")
  tab.click("Use this traffic")
  expect title(tab) == "Custom traffic" and figures(tab) == "10:20 3:20 0:00 27:30 0:00"
  expect tab.address()
    == "/?traffic=Condor.M.0-Wren.L.10-Finch.L.30-Heron.H.80-Pipit.L.100-Gull.M.120-Stork.H.170-Raven.M.200"
  expect not is_open(tab) and tab.is_focused("Edit this traffic")
  tab.click("Reveal the best order")
  best = tab.texts(css("#answer .figure"))
  expect (best[0], best[4]) == ("8:20", "1:00")
}

test "rows may be typed in any order, and a tie goes to the higher one" {
  set_time_limit(120s)
  tab = open_tab("/")
  tab.click("Edit this traffic")
  for at, (name, weight, ready) in [
    ("N45X", "Light", "1:05"), ("UAE7", "Super", "0:30"), ("BAW12", "Heavy", "00:30"),
    ("DAL9", "Medium", "1:35"), ("GABCD", "Light", "2:07"), ("KLM60", "Heavy", "2:30"),
    ("EZY3", "Medium", "3:41"), ("N8", "Light", "4:05"),
  ] {
    tab.type("Name {at + 1}", name)
    tab.type("Weight {at + 1}", weight)
    tab.type("Ready time {at + 1}", ready)
  }

  tab.press("enter")
  expect names(tab) == "UAE7 BAW12 N45X DAL9 GABCD KLM60 EZY3 N8"
  expect times(tab) == "0:30 2:20 5:20 6:20 7:40 8:40 10:40 12:00"
  expect figures(tab) == "12:00 4:30 0:30 37:27 0:00"
  expect tab.address() == "/?traffic={airline_word}"
  tab.click("Edit this traffic")
  expect typed_rows(tab)[..3] == ["UAE7 super 0:30", "BAW12 heavy 0:30", "N45X light 1:05"]
}

test "written traffic starts afresh but keeps the limit, even if only a capital has changed" {
  tab = open_tab("/")
  move_by_keys(tab, 2, 1)
  tab.click("2 places")
  tab.click("Reveal the best order")
  tab.click("Edit this traffic")
  tab.type("Name 2", "WREN")
  tab.click("Use this traffic")
  expect title(tab) == "Custom traffic" and names(tab).starts_with("Condor WREN")
  expect tab.is_disabled(board_button("Undo")) and tab.is_visible("Reveal the best order")
  expect tab.is_visible("Nobody moves more than 2 places")
}

test "if the flights are those already shown, using them only closes the form" {
  set_time_limit(120s)
  tab = open_tab("/?traffic=77.")
  move_by_keys(tab, 2, 1)
  address = tab.address()
  for is_retyped in [false, true] {
    tab.click("Edit this traffic")
    expect typed_rows(tab)[..2] == ["Condor super 0:00", "Wren light 0:10"]
    if is_retyped {
      for (field, text) in [
        ("Name 1", " Wren "), ("Weight 1", "Light"), ("Ready time 1", "00:10"),
        ("Name 2", "Condor"), ("Weight 2", "Super"), ("Ready time 2", "0:00"),
      ] {
        tab.type(field, text)
      }
    }

    tab.click("Use this traffic")
    expect not is_open(tab) and title(tab) == "Morning rush"
    expect names(tab).starts_with("Wren Condor") and tab.is_enabled(board_button("Undo"))
    expect tab.address() == address and notices(tab) == [notice_of("77.")]
  }
}

test "each wrong field says why, the first gets the focus, and nothing is applied" {
  set_time_limit(120s)
  tab = open_tab("/")
  move_by_keys(tab, 2, 1)
  before = (tab.address(), tab.texts(css(".strip")))
  tab.click("Edit this traffic")
  tab.type("Name 3", "wren")
  tab.type("Name 6", "BAW 12")
  tab.type("Ready time 7", "2:60")
  tab.type("Ready time 8", "20:01")
  typed = typed_rows(tab)
  expect complaints(tab) == []
  tab.click("Use this traffic")
  expect complaints(tab) == [
    "Name 3: Row 2 has this name too. Capitals don’t make it different.",
    "Name 6: {not_a_name}",
    "Ready time 7: {not_a_time}",
    "Ready time 8: The latest ready time is 20:00.",
  ]
  expect tab.is_focused("Name 3") and typed_rows(tab) == typed
  expect (tab.address(), tab.texts(css(".strip"))) == before

  tab.type("Name 3", "")
  tab.type("Name 6", "Albatros")
  tab.type("Ready time 2", "90")
  tab.type("Ready time 7", "2:50")
  tab.type("Ready time 8", "20:00")
  tab.click("Use this traffic")
  expect complaints(tab)
    == ["Ready time 2: {not_a_time}", "Name 3: {not_a_name}", "Name 6: {not_a_name}"]
  expect tab.is_focused("Ready time 2")

  tab.type("Ready time 2", "0:10")
  tab.type("Name 3", "Finch")
  tab.type("Name 6", " Gull ")
  tab.click("Use this traffic")
  expect tab.address().ends_with("-Gull.M.120-Stork.H.170-Raven.M.1200")
}

test "nothing is marked until the form is refused, and then the marks follow the typing" {
  tab = open_tab("/")
  tab.click("Edit this traffic")
  tab.type("Name 3", "Wren")
  expect complaints(tab) == []
  tab.click("Use this traffic")
  expect complaints(tab) == ["Name 3: Row 2 has this name too. Capitals don’t make it different."]
  tab.type("Name 2", "Lark")
  expect complaints(tab) == []
  tab.type("Ready time 5", "1:5")
  expect complaints(tab) == ["Ready time 5: {not_a_time}"] and title(tab) == "Morning rush"
}

test "Cancel discards the form, and so does other traffic, but a move doesn't" {
  set_time_limit(120s)
  tab = open_tab("/?traffic=club")
  tab.visit("/?traffic=club#board")
  for way in ["Cancel", "Try Quiet night", "Back"] {
    tab.click("Edit this traffic")
    expect tab.is_focused("Name 1") and complaints(tab) == [] and tab.value("Name 1") != "?"
    tab.type("Name 1", "?")
    tab.click("Use this traffic")
    move_by_keys(tab, 2, 1)
    tab.click("Edit this traffic")
    expect tab.value("Name 1") == "?" and is_open(tab)
    if way == "Back" { tab.back() } else { tab.click(way) }
    expect not is_open(tab)
  }

  expect title(tab) == "Flying club"
}

test "the classroom section points to the form" {
  tab = open_tab("/")
  tab.click("by the timeline")
  expect tab.is_focused(css("#board"))
}
