import test_tabs { BrowserTab, css, open_tab, wait }

import ../rules/helpers as rules_helpers { airline_word }
import ./gestures { move_by_keys, open_on }
import ./helpers { figures, names, notice_of, notices, title }

with test_tabs

fn is_in_view(tab: BrowserTab, width: Int) -> Bool {
  box = tab.bounding_box(css(".notices"))
  0.0 <= box.x and box.x + box.width <= F64(width) and 0.0 <= box.y and box.y + box.height <= 800.0
}

test "a link that names traffic, or leaves it out, gets no notice" {
  (address, expected) = each(
    ("/?traffic=Club", "Flying club"),
    ("/?Traffic=club", "Flying club"),
    ("/?traffic=CLUB", "Flying club"),
    ("/?traffic=nIgHt", "Quiet night"),
    ("/?traffic=Morning", "Morning rush"),
    ("/?traffic=0077", "Random traffic 77"),
    ("/?traffic={airline_word}", "Custom traffic"),
    ("/?traffic=", "Morning rush"),
    ("/", "Morning rush"),
  )

  tab = open_tab(address)
  expect title(tab) == expected and notices(tab) == []
}

test "a mistyped link says so, until the reader chooses traffic" {
  set_time_limit(120s)
  value = each("77.", "0", "10000")
  tab = open_tab("/?traffic={value}")
  expect title(tab) == "Morning rush"
  expect notices(tab) == [notice_of(value)]
  move_by_keys(tab, 1, 2)
  tab.click("3 places")
  expect notices(tab) == [notice_of(value)]
  tab.click("Back to Morning rush")
  expect notices(tab) == [] and tab.address() == "/?traffic=morning&order=21345678&limit=3"
  expect names(tab).starts_with("Wren Condor")
}

test "custom traffic that breaks a rule gets the notice" {
  last_flight = each("", "-N8.X.245", "-N8.L.1201", "-uae7.L.245")
  tab = open_tab("/?traffic={airline_word.replace("-N8.L.245", last_flight)}")
  expect title(tab) == "Morning rush"
  expect notices(tab) == [notice_of("UAE7.S.30-BAW12.H.30-N45X.L.65…")]
}

const order_notice = "This link asks for order “11345678”, which doesn’t exist. You’re seeing first come, first served."

const limit_notice =
  "This link asks for limit “9”, which doesn’t exist. You’re seeing a limit of 1."

test "a bad order or limit stays in the address, with its notice, until the reader sets it" {
  set_time_limit(120s)
  tab = open_tab("/?Traffic=club&order=11345678&limit=9")
  expect tab.is_visible("Flying club") and tab.is_visible("Nobody moves more than 1 place")
  expect names(tab) == "Condor Wren Gull Finch Pipit Raven Heron Robin"
  expect notices(tab) == [order_notice, limit_notice]
  move_by_keys(tab, 2, 1)
  expect figures(tab).starts_with("11:30 ") and notices(tab) == [limit_notice]
  expect tab.address() == "/?traffic=club&order=21345678&limit=9"
  tab.click("1 place")
  expect notices(tab) == [] and tab.address() == "/?traffic=club&order=21345678"
}

test "setting the limit clears only its own bad value, and choosing any traffic clears them all" {
  (button, traffic) = each(("Back to Morning rush", "morning"), ("Try Quiet night", "night"))
  tab = open_tab("/?traffic=a%26b&order=11345678&limit=9")
  expect notices(tab) == [notice_of("a&b"), order_notice, limit_notice]
  tab.click("2 places")
  expect tab.address() == "/?traffic=a%26b&order=11345678&limit=2"
  expect notices(tab) == [notice_of("a&b"), order_notice]
  tab.visit("/?traffic=a%26b&order=11345678&limit=9")
  tab.click(button)
  expect tab.address() == "/?traffic={traffic}" and notices(tab) == []
}

test "bad traffic doesn't spoil the order or the limit" {
  tab = open_tab("/?traffic=77.&order=21345678&limit=3")
  expect names(tab).starts_with("Wren Condor") and figures(tab).starts_with("13:10 ")
  expect tab.is_visible("Nobody moves more than 3 places") and notices(tab) == [notice_of("77.")]
}

test "three long notices leave most of a phone to the figure that the link goes to" {
  set_time_limit(120s)
  long = "W".repeat(31)
  tab = open_on(:mouse, address: "/?traffic={long}&order={long}&limit={long}#race", width: 390)
  wait(100ms)
  expect notices(tab).size == 3 and notices(tab).all(notice => notice.contains("“{long[..30]}…”"))
  race = tab.bounding_box(css("#race"))
  expect is_in_view(tab, 390)
    and not tab.bounding_box(css(".notices")).overlaps(race)
    and race.y < 300.0
}

test "the notice is in view without scrolling, even if the link goes to a figure" {
  set_time_limit(120s)
  width = each(390, 1200)
  tab = open_on(:mouse, width: width)
  for value in ["77.", "0", "10000", "{"W".repeat(500)}#race"] {
    tab.visit("/?traffic={value}")
    wait(100ms)
    expect is_in_view(tab, width)
  }

  expect not tab.bounding_box(css(".notice")).overlaps(tab.bounding_box(css("#race")))
}

test "the value is quoted as plain text, up to 30 characters" {
  set_time_limit(120s)
  tab = open_on(:mouse, width: 390, has_motion: true)
  for (value, quoted) in [
    ("x".repeat(500), "{"x".repeat(30)}…"),
    ("W".repeat(31), "{"W".repeat(30)}…"),
    ("é".repeat(30), "é".repeat(30)),
    ("🛬".repeat(31), "{"🛬".repeat(30)}…"),
    ("<b>hi</b>", "<b>hi</b>"),
  ] {
    tab.visit("/?traffic={value.percent_encode()}")
    expect notices(tab) == [notice_of(quoted)]
    expect not tab.overflows_horizontally(css("html"))
  }
}

test "a value that isn't properly encoded gets a notice too" {
  (value, quoted) = each(("77%", "77%"), ("caf%E9", "caf\u{fffd}"))
  expect notices(open_tab("/?traffic={value}")) == [notice_of(quoted)]
}
