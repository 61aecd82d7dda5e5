// How the page tests find the page's controls, and read back what it shows.
import test_tabs { BrowserTab, css }

// What `names` gives when Morning rush is opened.
pub const first_come = "Condor Wren Finch Heron Pipit Gull Stork Raven"

pub fn title(tab: BrowserTab) -> Text { tab.texts(css("#board h3")).join("") }

pub fn verdict(tab: BrowserTab) -> Text { tab.texts(css(".verdict")).join("") }

// The reader's order, as the timeline lists it.
pub fn names(tab: BrowserTab) -> Text { tab.texts(css(".strip .who b")).join(" ") }

pub fn times(tab: BrowserTab) -> Text {
  tab.texts(css(".strip .when b")).join(" ").replace("Lands at ", "")
}

pub fn ready_times(tab: BrowserTab) -> Text { tab.texts(css(".strip .ready")).join(" ") }

// The last landing, the time lost to wake, the idle time, the total waiting and the worst setback.
pub fn figures(tab: BrowserTab, figure: Str = "#board") -> Text {
  tab.texts(css("{figure} .score .figure")).join(" ")
}

// Those figures, each followed by the words under it.
pub fn score(tab: BrowserTab, figure: Str = "#board") -> Text {
  tab.texts(css("{figure} .score dd")).join(", ")
}

// How many rows and cards are lifted.
pub fn lifted(tab: BrowserTab) -> Int { tab.count(css(".lifted")) }

pub fn board_button(text: Str) -> Text { css("#board button", text: text) }

pub fn delay_button(name: Str) -> Text { "Delay {name} by 0:30" }

pub fn limit_button(limit: Int) -> Text { css(".limits button:nth-child({limit + 1})") }

// The rows are in "#board", and the cards in "#challenge". Places are counted from 1, as they are
// on the page.
pub fn handle(figure: Str, place: Int) -> Text {
  css("{figure} .sortable-row:nth-child({place}) .sortable-handle")
}

// Reads a timeline as a person would, by holding a point against the labels on its axis. The answer
// is to the nearest ten seconds.
fn time_at(tab: BrowserTab, figure: Str, x: F64) -> Int {
  zero = tab.bounding_box(css("{figure} .axis span", text: "0:00"))
  four = tab.bounding_box(css("{figure} .axis span", text: "4:00"))
  seconds = (x - zero.x - zero.width / 2.0) / (four.x - zero.x) * 240.0
  10 * ((seconds / 10.0).round().to_int() else panic("the axis has no width"))
}

// The time at the middle of each mark.
pub fn moments(tab: BrowserTab, figure: Str, marks: Str) -> List<Int> {
  tab.bounding_boxes(css("{figure} {marks}"))
    .map(box => time_at(tab, figure, box.x + box.width / 2.0))
}

// The times at the ends of each mark that has any width.
pub fn spans(tab: BrowserTab, figure: Str, marks: Str) -> List<(Int, Int)> {
  boxes = tab.bounding_boxes(css("{figure} {marks}")).filter(box => box.width > 0.0)
  boxes.map(box => (time_at(tab, figure, box.x), time_at(tab, figure, box.x + box.width)))
}

pub fn notices(tab: BrowserTab) -> List<Text> { tab.texts(css(".notice")) }

pub fn notice_of(value: Str) -> Text {
  "This link asks for traffic “{value}”, which doesn’t exist. You’re seeing Morning rush."
}

// All that an address is meant to keep.
pub fn linked_state(tab: BrowserTab) -> List<Text> {
  [title(tab)] + tab.texts(css(".notice, .strip, .limit h3"))
}
