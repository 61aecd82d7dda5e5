import test_tabs { BrowserTab, css, open_blank_tab, open_tab, wait }

import ../rules/helpers as rules_helpers { airline_word }
import ./helpers { move_by_keys, names, notice_of, notices }

with test_tabs

fn is_in_view(tab: BrowserTab, width: Int) -> Bool {
  box = tab.bounding_box(css(".notice"))
  0.0 <= box.x and box.x + box.width <= F64(width) and 0.0 <= box.y and box.y + box.height <= 800.0
}

test "a link that names traffic, or leaves it out, gets no notice" {
  (address, title) = each(
    ("/?traffic=Club", "Flying club"),
    ("/?Traffic=club", "Flying club"),
    ("/?traffic=CLUB", "Flying club"),
    ("/?traffic=nIgHt", "Quiet night"),
    ("/?traffic=Morning", "Morning rush"),
    ("/?traffic=0077", "Random traffic 77"),
    ("/?traffic={airline_word}", "Custom traffic"),
    ("/?traffic=", "Morning rush"),
    ("/", "Morning rush"),
  )

  tab = open_tab(address)
  expect tab.texts(css("#board h3")) == [title] and notices(tab) == []
}

test "a mistyped link says so, until the reader chooses traffic" {
  set_time_limit(120s)
  value = each("77.", "0", "10000")
  tab = open_tab("/?traffic={value}")
  expect tab.texts(css("#board h3")) == ["Morning rush"]
  expect notices(tab) == [notice_of(value)]
  move_by_keys(tab, 1, 2)
  tab.click("3 places")
  expect notices(tab) == [notice_of(value)]
  tab.click("Back to Morning rush")
  expect notices(tab) == [] and tab.address() == "/?traffic=morning"
  expect names(tab).starts_with("Wren Condor")
}

test "custom traffic that breaks a rule gets the notice" {
  last_flight = each("", "-N8.X.245", "-N8.L.1201", "-uae7.L.245")
  tab = open_tab("/?traffic={airline_word.replace("-N8.L.245", last_flight)}")
  expect tab.texts(css("#board h3")) == ["Morning rush"]
  expect notices(tab) == [notice_of("UAE7.S.30-BAW12.H.30-N45X.L.65…")]
}

test "the notice comes back with its address, and goes with it" {
  tab = open_tab("/?traffic=77.")
  tab.visit("/?traffic=77.#race")
  tab.click("Back to Morning rush")
  expect notices(tab) == []
  tab.back()
  expect notices(tab) == [notice_of("77.")]
  tab.forward()
  expect notices(tab) == []
}

test "the notice is in view without scrolling, even if the link goes to a figure" {
  set_time_limit(120s)
  width = each(390, 1200)
  tab = open_blank_tab()
  tab.resize(width, 800)
  tab.set_reduced_motion(true)
  for value in ["77.", "0", "10000", "{"W".repeat(500)}#race"] {
    tab.visit("/?traffic={value}")
    wait(100ms)
    expect is_in_view(tab, width)
  }

  expect not tab.bounding_box(css(".notice")).overlaps(tab.bounding_box(css("#race")))
}

test "the value is quoted as plain text, up to 30 characters" {
  set_time_limit(120s)
  tab = open_blank_tab()
  tab.resize(390, 800)
  for (value, quoted) in [
    ("x".repeat(500), "{"x".repeat(30)}…"),
    ("W".repeat(31), "{"W".repeat(30)}…"),
    ("é".repeat(30), "é".repeat(30)),
    ("🛬".repeat(31), "{"🛬".repeat(30)}…"),
    ("<b>hi</b>", "<b>hi</b>"),
  ] {
    tab.visit("/?traffic={value.percent_encode()}")
    expect notices(tab) == [notice_of(quoted)]
    expect not tab.overflows_horizontally(css("html"))
  }
}

test "a value that isn't properly encoded gets a notice too" {
  (value, quoted) = each(("77%", "77%"), ("caf%E9", "caf\u{fffd}"))
  expect notices(open_tab("/?traffic={value}")) == [notice_of(quoted)]
}
