import test_tabs { BrowserTab, css, open_tab, wait }

import ./gestures { move_by_keys }
import ./helpers { board_button, first_come, moments, names, score, spans }

with test_tabs

fn revealed() -> BrowserTab {
  tab = open_tab("/")
  tab.click("Reveal the best order")
  tab
}

fn outcomes(tab: BrowserTab) -> List<Text> {
  tab.texts(css(".outcomes td")).chunks(4).map(row => row.join(", "))
}

test "the answer stays hidden until it's asked for, and leaves the reader's order alone" {
  tab = open_tab("/")
  move_by_keys(tab, 1, 2)
  expect not tab.is_visible("The best order within 1 place")
  tab.click("Reveal the best order")
  expect tab.is_visible("The best order within 1 place")
  expect names(tab) == "Wren Condor Finch Heron Pipit Gull Stork Raven"
  tab.click("Hide the best order")
  expect not tab.is_visible("The best order within 1 place")
}

test "the answer says who gains and who waits" {
  tab = revealed()
  expect score(tab, figure: "#answer")
    == "10:00, 3:00 sooner, 2:50, 3:10 less, 0:10, 0:10 more, 32:30, 13:40 less, 1:10, Condor"
  expect tab.is_visible(
    "Landing sooner: Wren, Heron, Pipit, Gull, Raven and Stork. Waiting longer: Condor and Finch."
  )
  expect outcomes(tab) == [
    "1 Wren, up 1, 4:00 → 0:10, 3:50 sooner",
    "2 Condor, back 1, 0:00 → 1:10, 1:10 later",
    "3 Heron, up 1, 6:00 → 3:00, 3:00 sooner",
    "4 Finch, back 1, 5:00 → 6:00, 1:00 later",
    "5 Pipit, stays, 9:00 → 7:00, 2:00 sooner",
    "6 Gull, stays, 10:00 → 8:00, 2:00 sooner",
    "7 Raven, up 1, 13:00 → 9:00, 4:00 sooner",
    "8 Stork, back 1, 11:00 → 10:00, 1:00 sooner",
  ]
}

test "the table can be sorted by who gains the most" {
  tab = revealed()
  tab.click(css(".outcomes th:last-child button"))
  expect tab.texts(css(".outcomes .who b")).join(" ")
    == "Raven Wren Heron Pipit Gull Stork Finch Condor"
}

test "the answer follows the limit" {
  tab = revealed()
  tab.click("7 places")
  expect outcomes(tab)[7] == "8 Condor, back 7, 0:00 → 7:30, 7:30 later"
  tab.click("0 places")
  expect outcomes(tab)[7] == "8 Raven, stays, 13:00 → 13:00, no change"
  expect tab.is_visible("Landing sooner: nobody. Waiting longer: nobody.")
}

test "the answer says so when it saves nothing, and only then" {
  no_saving = "No order within this limit finishes sooner than first come, first served."
  tab = revealed()
  expect not tab.is_visible(no_saving)
  tab.click("0 places")
  expect tab.is_visible(no_saving)

  // The last aircraft comes too late for any order to save time.
  tab.visit("/?traffic=A.S.0-B.L.0-C.L.0-D.L.0-E.L.0-F.L.0-G.L.0-H.L.1200&limit=7")
  tab.click("Reveal the best order")
  expect tab.is_visible(no_saving)
}

test "the answer follows new traffic, at the limit that was kept" {
  tab = revealed()
  tab.click("2 places")
  tab.click("Try Flying club")
  tab.click("Reveal the best order")
  fresh = open_tab("/?traffic=club", browser: "student")
  fresh.click("2 places")
  fresh.click("Reveal the best order")
  expect outcomes(tab).size == 8 and tab.texts(css("#answer")) == fresh.texts(css("#answer"))
  expect tab.texts(css("#prices")) == fresh.texts(css("#prices"))
}

test "the answer can be copied to the timeline, and that can be undone" {
  tab = revealed()
  tab.click("Make it my order")
  expect names(tab) == "Wren Condor Heron Finch Pipit Gull Raven Stork"
  expect tab.is_disabled("This is your order")
  tab.click(board_button("Undo"))
  expect names(tab) == first_come
}

test "both runways, the threads and the bars are drawn to scale" {
  tab = revealed()
  wait(1s)
  expect moments(tab, "#comparison", ".before .aircraft") == [0, 240, 300, 360, 540, 600, 660, 780]
  expect moments(tab, "#comparison", ".after .aircraft") == [70, 10, 360, 180, 420, 480, 600, 540]
  expect moments(tab, "#comparison", ".finish") == [780, 600]
  expect spans(tab, "#comparison", ".saved") == [(600, 780)]
  expect tab.texts(css("#comparison .saved")) == ["3:00 saved"]
  expect spans(tab, "#comparison", ".threads .later") == [(0, 70), (300, 360)]

  // Heron gains three minutes, and Finch loses one.
  bars = tab.bounding_boxes(css(".outcomes .bar i"))
  expect (bars[2].width / bars[3].width - 3.0).abs() < 0.1
  expect (bars[2].x + bars[2].width - bars[3].x).abs() < 1.0
}
