// How times and changes are put into words.
import ./rules/landing { Direction, direction, hardest_hit, landings_going }
import ./rules/schedule { Schedule }

pub fn clock(seconds: Int) -> Text {
  require seconds >= 0

  "{seconds / 60}:{(seconds % 60).zero_pad(2)}"
}

// Gives "1:10 later" or "0:20 sooner", unless other words are passed.
pub fn difference(change: Int, less: Str = "sooner", more: Str = "later") -> Text {
  match direction(change) {
    :sooner => "{clock(-change)} {less}"
    :same => "no change"
    :later => "{clock(change)} {more}"
  }
}

pub fn places(count: Int) -> Text { count.with_noun("place", "places") }

// How far a flight has moved in the order.
pub fn shift(count: Int) -> Text {
  match direction(count) {
    :sooner => "up {-count}"
    :same => "stays"
    :later => "back {count}"
  }
}

pub fn name_list(names: [Text]) -> Text {
  match names {
    [] => "nobody"
    [only] => only
    else => "{names[..names.size - 1].join(", ")} and {names[names.size - 1]}"
  }
}

// As much of a link's value as a notice quotes.
pub fn shortened(value: Str) -> Text {
  start = value.first_chars(30)
  if start == value { value } else { "{start}…" }
}

// Names whoever loses the most time against first come, first served.
pub fn worst_off(schedule: Schedule) -> Text {
  names = hardest_hit(schedule).map(landing => landing.flight.name)
  if names.size > 1 { "{names.size} aircraft" } else { name_list(names) }
}

pub fn winners_and_losers(schedule: Schedule) -> Text {
  "Landing sooner: {names_going(schedule, :sooner)}. Waiting longer: {names_going(schedule, :later)}."
}

fn names_going(schedule: Schedule, way: Direction) -> Text {
  name_list(landings_going(schedule, way).map(landing => landing.flight.name))
}

expect name_list(["Wren", "Gull", "Stork"]) == "Wren, Gull and Stork"
expect [0, 59, 60, 785].map(clock) == ["0:00", "0:59", "1:00", "13:05"]
expect [-20, 0, 70].map(change => difference(change)) == ["0:20 sooner", "no change", "1:10 later"]
