import test_tabs { BrowserTab, css, open_tab }

import ./rules/helpers as rules_helpers { crowd_word }
import ./views/gestures { Device, hold_first_row_over_third, move_by_keys, open_on, press }
import ./views/helpers { delay_button, figures, names, score }

with test_tabs

test "the opening's button goes to the timeline" {
  tab = open_on(:mouse, width: 1280)
  tab.click("Skip to the runway ↓")
  expect 0.0 <= tab.bounding_box(css("#board")).y <= 20.0
}

test "the README's example runs as shown" {
  tab = open_on(:mouse, address: "/?traffic=morning&limit=2")
  press(tab, :mouse, "Skip to the runway ↓")
  expect figures(tab).starts_with("13:00 ")
  hold_first_row_over_third(tab)
  tab.pointer_up()
  expect names(tab).starts_with("Wren Finch Condor")
  expect score(tab).starts_with("11:00, ") and score(tab).ends_with(", 2:10, Condor")
  expect tab.address() == "/?traffic=morning&order=23145678&limit=2"
  tab.click("Reveal the best order")
  best = figures(tab, figure: "#answer")
  expect best.starts_with("9:20 ") and best.ends_with(" 1:20")
}

test "the whole page fits a small phone, a tablet and a projector" {
  tab = open_tab("/")
  tab.click("Reveal the best order")
  for width in [320, 375, 720, 1024] {
    tab.resize(width, 800)
    expect not tab.overflows_horizontally(css("html"))
    for box in tab.bounding_boxes(css("table")) { expect box.x + box.width <= F64(width) }
  }
}

test "random use never breaks the page" {
  set_time_limit(120s)
  tab = open_tab("/")
  tab.set_frame_rate(10)
  tab.click("Reveal the best order")
  tab.run_random_steps(60)
}

test "every figure draws the reader's new leader with its own name and shape" {
  tab = open_tab("/")
  tab.click("Reveal the best order")
  tab.click("Make it my order")
  for leader in [
    ".strips li:first-child",
    ".cards li:first-child",
    ".outcomes tbody tr:has(.plane)",
  ] {
    expect tab.texts(css(leader))[0].contains("Wren")
    expect tab.texts(css("{leader}:has(.plane.weight-light)"))[0].contains("Wren")
  }

  yours = "#race .lane:nth-child(3)"
  leader = tab.bounding_boxes(css("{yours} .aircraft"))[0]
  expect tab.bounding_boxes(css("{yours} .aircraft:has(.weight-light)"))[0] == leader
  name = tab.bounding_box(css("{yours} small", text: "Wren"))
  expect leader.x < name.x + name.width / 2.0 < leader.x + leader.width
}

// These are all placed by a time, so a longer schedule or a narrower screen brings them together.
const labels = ".axis span, .gap small, .when > *, .name-tags small"

fn overlapping(tab: BrowserTab, selector: Str) -> List<Text> {
  (words, boxes) = (tab.texts(css(selector)), tab.bounding_boxes(css(selector)))
  var pairs = List<Text>()
  for i, box in boxes {
    for j in 0..i {
      if box.overlaps(boxes[j]) { pairs.push("{words[j]} and {words[i]}") }
    }
  }

  pairs
}

// 8443 is the deal with the slowest first come, first served. The last order is the slowest that
// the page's own traffic allows, at 27:40.
test "no label on a timeline is printed over another" {
  set_time_limit(120s)
  (traffic, moves) = each(
    ("morning", List<(Int, Int)>()),
    ("8443", []),
    ("night", [(8, 1)]),
    ("night", [(8, 1), (5, 2), (5, 3), (8, 4), (8, 5), (7, 6)]),
  )

  tab = open_on(:finger, address: "/?traffic={traffic}")
  for (from, to) in moves { move_by_keys(tab, from, to) }
  tab.click("7 places")
  tab.click("Reveal the best order")

  var collisions = List<Text>()
  for width in [320, 390, 720, 844, 940, 1024, 1280] {
    tab.resize(width, 800)
    collisions.append(overlapping(tab, labels).map(pair => "{pair} at {width}"))
  }

  expect collisions == []
}

// These are as wide as the traffic's names and times make them.
const other_labels = ".ruler > small, .strip .who > *, .strip .ready, .delay, .flight > b, .outcomes .who b, .saved b, .half b"

// Each of these has to hold all that's in it.
const holders = [
  "html",
  ".score *",
  ".strip",
  ".strip > :not(.lane)",
  ".flight",
  "#answer *:has(table)",
  ".chart button",
  "#editor input",
]

fn expect_to_be_readable(tab: BrowserTab, width: Int) {
  tab.resize(width, 800)
  spilling = holders.filter(holder => tab.overflows_horizontally(css(holder)))
  expect (width, overlapping(tab, "{labels}, {other_labels}"), spilling) == (width, [], [])

  // A name is on the timeline, a card, the answer's two runways and its table, and three in the
  // race.
  shown = tab.texts(css(".who b, .flight > b, .name-tags small"))
  for name in names(tab).split(' ') { expect shown.count(it => it == name) == 8 }
  sky = tab.bounding_boxes(css(".sky"))[0]
  for box in tab.bounding_boxes(css(".sky small")) {
    expect sky.x <= box.x and box.x + box.width <= sky.x + sky.width
  }
}

fn show_the_answer_and_the_form(tab: BrowserTab) {
  tab.click("Reveal the best order")
  tab.click("Edit this traffic")
}

test "a phone stays readable after a delay, and no aircraft is drawn over a button" {
  set_time_limit(120s)
  tab = open_on(:finger)
  show_the_answer_and_the_form(tab)
  tab.tap(delay_button("Gull"))
  tab.click("Edit this traffic")
  for width in [320, 390, 705] {
    expect_to_be_readable(tab, width)
    expect overlapping(tab, ".delay, .strip .aircraft") == []
    for box in tab.bounding_boxes(css(".delay")) { expect min(box.width, box.height) >= 24.0 }
  }
}

test "a crowd with the widest names can be read, in its best order and its worst" {
  set_time_limit(120s)
  tab = open_on(each(Device.all), address: "/?traffic={crowd_word}&limit=7")
  show_the_answer_and_the_form(tab)
  expect figures(tab) == "20:00 0:00 13:00 21:00 0:00"
  expect tab.is_visible("No order within this limit finishes sooner than first come, first served.")
  for width in [390, 1200] { expect_to_be_readable(tab, width) }
  move_by_keys(tab, 8, 1)
  expect figures(tab) == "27:00 0:00 20:00 168:00 21:00"
  for width in [390, 1200] { expect_to_be_readable(tab, width) }
}

// The first has the latest finish, and the second makes everyone wait. The last has the shortest
// names.
test "so can the most extreme traffic, on either side of each change of layout" {
  set_time_limit(180s)
  (name, weights, ready, order) = each(
    ("WWWWWW", "SLSLSLSL", 1200, "12345678"),
    ("WWWWWW", "LSLSLSLS", 0, "81234567"),
    ("", "MMMMMMMM", 1200, "87654321"),
  )

  flights = List.filled_by(
    8,
    i => "{name}{"WMQGOCDH"[i..i + 1]}.{weights[i..i + 1]}.{if i < 7 { ready } else { 1200 }}",
  )
  tab = open_on(:finger, address: "/?traffic={flights.join("-")}&order={order}&limit=7")
  show_the_answer_and_the_form(tab)
  for width in [320, 390, 704, 705, 768, 769, 832, 833, 928, 929, 1200] {
    expect_to_be_readable(tab, width)
  }
}
