import test_tabs { BrowserTab, css, open_tab }
import ./helpers

with test_tabs

fn names(tab: BrowserTab) -> Text { tab.texts(css(".strip .who b")).join(" ") }

fn times(tab: BrowserTab) -> Text {
  tab.texts(css(".strip .when b")).join(" ").replace("Lands at ", "")
}

test "the timeline starts as first come, first served" {
  tab = open_tab("/")
  expect names(tab) == "Condor Wren Finch Heron Pipit Gull Stork Raven"
  expect times(tab) == "0:00 4:00 5:00 6:00 9:00 10:00 11:00 13:00"
  expect tab.texts(css(".strip .gap small")) == ["4:00", "3:00", "2:00"]
  expect tab.name_of(css("#board li:nth-child(2) .lane")) == "Ready at 0:10, waits 3:50"
  expect tab.name_of(css("#board .runway-bar")) == "Runway time: landing 7:00, wake 6:00, idle 0:00"
}

test "each mark is drawn under its time on the axis" {
  tab = open_tab("/")
  expect helpers.moments(tab, "#board", ".aircraft") == [0, 240, 300, 360, 540, 600, 660, 780]
  expect helpers.spans(tab, "#board", ".lane .waiting")[..3] == [(10, 240), (30, 300), (80, 360)]
  expect helpers.spans(tab, "#board", ".lane .trail") == [(0, 240), (360, 540), (660, 780)]
  expect helpers.spans(tab, "#board", ".runway-bar .use-wake")
    == [(60, 240), (420, 540), (720, 780)]
}
