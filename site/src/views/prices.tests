import test_tabs { css, open_tab }

import ./helpers { score }

test "the chart is covered at first, and then prices every limit" with test_tabs {
  tab = open_tab("/")
  expect tab.count(css(".chart")) == 0
  tab.click("Uncover the chart")
  expect tab.texts(css(".chart .sooner")).join(" ") == "0:00 3:00 3:40 4:10 4:30 4:40 5:00 5:30"
  expect tab.texts(css(".chart .later")).join(" ") == "0:00 1:10 1:20 3:10 4:10 5:10 6:10 7:30"

  // The tallest bar is 150 pixels, so each pixel is three seconds.
  expect tab.bounding_box(css(".chart :nth-child(2) .sooner i")).height.round() == 60.0
  expect tab.bounding_box(css(".chart :nth-child(8) .later i")).height.round() == 150.0
}

test "picking a column sets the limit for the whole page" with test_tabs {
  tab = open_tab("/")
  tab.click("Reveal the best order")
  tab.click("3 places: saves 4:10, worst setback 3:10")
  expect tab.is_visible("The best order within 3 places")
  expect tab.texts(css(".chart [aria-pressed=true] .limit b")) == ["3"]
  expect tab.texts(css(".limits [aria-pressed=true]")) == ["3"]
  expect tab.texts(css(".reading")) == [
    "Allowing 3 places instead of 2 saves 0:30 more, and the worst setback grows from 1:20 to 3:10.",
  ]
}

test "the chart says when a limit changes nothing" with test_tabs {
  tab = open_tab("/?traffic=night")
  tab.click("Uncover the chart")
  expect tab.texts(css(".reading"))
    == ["Allowing 1 place instead of 0 saves no more time, and the worst setback stays at 0:00."]
  tab.click("0 places")
  expect tab.texts(css(".reading")) == [
    "If nobody may move, that’s first come, first served. It saves nothing, and sets nobody back.",
  ]
}

test "a looser limit can be no faster, and yet fairer" {
  prices = [
    Price { limit: 0, saved: 0, setback: 0 },
    Price { limit: 1, saved: 60, setback: 90 },
    Price { limit: 2, saved: 60, setback: 30 },
  ]
  expect reading(prices, 2)
    == "Allowing 2 places instead of 1 saves no more time, and the worst setback falls from 1:30 to 0:30."
}

test "uncovering the chart reveals the answer, and hiding the answer covers it again"
    with test_tabs {
  tab = open_tab("/?traffic=4276&limit=6")
  tab.click("Uncover the chart")
  expect score(tab, figure: "#answer").starts_with("8:10, 0:10 sooner, ")
  expect score(tab, figure: "#answer").ends_with(", 7:10, Swan")
  expect tab.texts(css(".reading")) == [
    "Allowing 6 places instead of 5 saves 0:10 more, and the worst setback grows from 0:00 to 7:10.",
  ]
  expect tab.count(css("#race .lane")) == 3
  tab.click("Hide the best order")
  expect tab.count(css(".chart, #answer")) == 0 and tab.is_visible("Uncover the chart")
  expect tab.count(css("#race .lane")) == 2
}
