// How times and changes are put into words.

pub fn clock(seconds: Int) -> Text {
  require seconds >= 0

  "{seconds / 60}:{(seconds % 60).zero_pad(2)}"
}

pub type Direction = sooner | same | later

pub fn direction(change: Int) -> Direction {
  if change < 0 { :sooner } else if change == 0 { :same } else { :later }
}

// Gives "1:10 later" or "0:20 sooner", unless other words are passed.
pub fn difference(change: Int, less: Str = "sooner", more: Str = "later") -> Text {
  match direction(change) {
    :sooner => "{clock(-change)} {less}"
    :same => "no change"
    :later => "{clock(change)} {more}"
  }
}

expect [0, 59, 60, 785].map(clock) == ["0:00", "0:59", "1:00", "13:05"]
expect [-20, 0, 70].map(change => difference(change)) == ["0:20 sooner", "no change", "1:10 later"]
