import test_tabs { css, open_tab, wait }

with test_tabs

test "the table has a row for each leader, and a column for each follower" {
  tab = open_tab("/")
  expect tab.texts(css("#pair th")) == ["In front", "Light", "Medium", "Heavy", "Super"]
  expect tab.texts(css("#pair td")).chunks(5).map(row => row.join(" ")) == [
    "Light 1:00 1:00 1:00 1:00",
    "Medium 1:20 1:00 1:00 1:00",
    "Heavy 3:00 2:00 1:20 1:00",
    "Super 4:00 2:20 1:50 1:20",
  ]
}

test "a pair can be picked, and swapped" {
  tab = open_tab("/")
  sentence = css("#pair .example p")
  tab.click("Medium behind Heavy: 2:00")
  expect tab.texts(sentence)
    == ["A Medium behind a Heavy needs 2:00. For 1:00 of that, the runway stands empty."]
  tab.click("Swap them")
  expect tab.texts(sentence)
    == ["A Heavy behind a Medium needs 1:00. That’s just the time it takes to clear the runway."]
  expect tab.name_of(css("#pair [aria-pressed=true]")) == "Heavy behind Medium: 1:00"
  expect tab.texts(css("#pair .aircraft")) == ["Medium", "Heavy"]
}

test "the picture is to scale" {
  tab = open_tab("/")
  four_minutes = tab.bounding_box(css("#pair .ruler")).width
  tab.click("Swap them")
  wait(1s)
  expect (tab.bounding_box(css("#pair .ruler")).width - four_minutes / 4.0).abs() < 1.0
}
