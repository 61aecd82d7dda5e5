fn with_time(ready: Str) -> Row { Row { name: "Gull", weight: :medium, ready } }

fn named(names: [Str]) -> List<Row> {
  names.map(name => Row { name, weight: :light, ready: "0:00" })
}

test "every time that's allowed can be typed, in either way" {
  for seconds in 0..=1200 {
    (minutes, rest) = (seconds / 60, (seconds % 60).zero_pad(2))
    for typed in ["{minutes}:{rest}", " {minutes.zero_pad(2)}:{rest}\u{a0}"] {
      expect read_clock(typed) == u16(seconds) and ready_problem(with_time(typed)) is none
    }
  }
}

test "nothing else is a time" {
  typed = each(
    "",
    "90",
    "2:60",
    "2:5",
    ":30",
    "2:",
    "002:30",
    "2:030",
    "1:02:03",
    "2: 5",
    "+2:30",
    "-0:00",
    "2.30",
    "２:30",
  )
  expect ready_problem(with_time(typed)) == :not_a_time
}

expect ready_problem(with_time(each("20:01", "99:59"))) == :too_late
expect name_problem(named([each("a", "0", " Gull ", "WWWWWW1")]), 0) is none

expect name_problem(named([each("", " ", "Albatros", "BAW 12", "G-ABCD", "N.1", "Émeu")]), 0)
  == :not_a_name

test "a repeated name is marked wherever it comes again" {
  rows = named(["Gull", "Wren ", " wren", "Wren2", "WREN"])
  expect List.filled_by(5, at => name_problem(rows, at))
    == [none, none, :repeats(1), none, :repeats(1)]
}
