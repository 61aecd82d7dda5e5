import test_tabs { css, open_tab, wait }
import ../rules/helpers as rules_helpers { airline_word }
import ./gestures { move_by_keys }
import ./helpers { board_button, first_come, moments, names, score, spans, times }

with test_tabs

test "the timeline starts as first come, first served" {
  tab = open_tab("/")
  expect names(tab) == first_come
  expect score(tab)
    == "13:00, no change, 6:00, no change, 0:00, no change, 46:10, no change, 0:00, nobody"
  expect times(tab) == "0:00 4:00 5:00 6:00 9:00 10:00 11:00 13:00"
  expect tab.texts(css(".strip .gap small")) == ["4:00", "3:00", "2:00"]
  expect tab.name_of(css("#board li:nth-child(2) .lane")) == "Ready at 0:10, waits 3:50"
  expect tab.name_of(css("#board .runway-bar")) == "Runway time: landing 7:00, wake 6:00, idle 0:00"
}

test "each row shows its own ready time in figures" {
  tab = open_tab("/?traffic={airline_word}&order=51234678")
  expect names(tab).starts_with("GABCD UAE7")
  expect tab.texts(css(".strip .ready")).join(" ") == "2:07 0:30 0:30 1:05 1:35 2:30 3:41 4:05"
}

test "each mark is drawn under its time on the axis" {
  tab = open_tab("/")
  expect moments(tab, "#board", ".aircraft") == [0, 240, 300, 360, 540, 600, 660, 780]
  expect spans(tab, "#board", ".lane .waiting")[..3] == [(10, 240), (30, 300), (80, 360)]
  expect spans(tab, "#board", ".lane .trail") == [(0, 240), (360, 540), (660, 780)]
  expect spans(tab, "#board", ".runway-bar .use-wake") == [(60, 240), (420, 540), (720, 780)]
}

test "one move changes the times all down the line" {
  tab = open_tab("/")
  move_by_keys(tab, 1, 3)
  expect names(tab) == "Wren Finch Condor Heron Pipit Gull Stork Raven"
  expect times(tab) == "0:10 1:10 2:10 4:00 7:00 8:00 9:00 11:00"
  expect tab.texts(css(".strip .when small"))[..4]
    == ["3:50 sooner", "3:50 sooner", "2:10 later", "2:00 sooner"]
  expect score(tab)
    == "11:00, 2:00 sooner, 3:50, 2:10 less, 0:10, 0:10 more, 30:40, 15:30 less, 2:10, Condor"
}

test "a bad order is shown as one, and the axis grows to hold it" {
  tab = open_tab("/")
  move_by_keys(tab, 8, 1)
  expect score(tab)
    == "15:20, 2:20 later, 5:00, 1:00 less, 3:20, 3:20 more, 66:50, 20:40 more, 4:20, 7 aircraft"
  wait(1s)
  expect tab.texts(css("#board .axis span")).last() == "16:00"
  expect moments(tab, "#board", ".aircraft") == [200, 260, 500, 560, 620, 800, 860, 920]
  expect spans(tab, "#board", ".runway-bar .use-idle") == [(0, 200)]
}

test "gains and losses are colored by time, so Stork gains though it moves back" {
  tab = open_tab("/")
  for place in [1, 3, 7] { move_by_keys(tab, place, place + 1) }
  expect tab.texts(css(".strip .later")) == ["1:10 later", "1:00 later"]
  expect tab.texts(css(".strips li:last-child .sooner")) == ["1:00 sooner"]
  expect tab.texts(css("#board .score .sooner")) == ["3:00 sooner", "3:10 less", "13:40 less"]
  expect tab.texts(css("#board .score .later")) == ["0:10 more", "Condor"]
}

test "two aircraft that tie for the worst setback are counted" {
  tab = open_tab("/")
  move_by_keys(tab, 3, 1)
  expect tab.texts(css("#board .score dd"))[8..] == ["1:30", "2 aircraft"]
}

test "Undo takes back one step at a time, even Start over" {
  tab = open_tab("/")
  expect tab.is_disabled(board_button("Undo")) and tab.is_disabled(board_button("Start over"))
  move_by_keys(tab, 1, 2)
  move_by_keys(tab, 8, 7)
  tab.click(board_button("Start over"))
  expect names(tab) == first_come
  tab.click(board_button("Undo"))
  expect names(tab) == "Wren Condor Finch Heron Pipit Gull Raven Stork"
  tab.click(board_button("Undo"))
  expect names(tab) == "Wren Condor Finch Heron Pipit Gull Stork Raven"
  tab.click(board_button("Undo"))
  expect names(tab) == first_come and tab.is_disabled(board_button("Undo"))
}
