// What's been typed into the traffic form, and what's wrong with it.
import unicode

import ./custom { Custom, are_alike, is_name, latest_ready }
import ./traffic { Flight, flight_count }
import ./wake { Weight }

pub data Row { name: Text, weight: Weight, ready: Text }

// `repeats` holds a higher row that has the same name.
pub type Problem = not_a_name | repeats(Int) | not_a_time | too_late

pub fn name_problem(rows: [Row], at: Int) -> Problem? {
  require 0 <= at < rows.size

  name = unicode.trim(rows[at].name)
  if not is_name(name) { return :not_a_name }
  :repeats(try rows[..at].find_where(above => are_alike(unicode.trim(above.name), name)))
}

pub fn ready_problem(row: Row) -> Problem? {
  seconds = read_clock(row.ready) else return :not_a_time
  if seconds > latest_ready { :too_late } else { none }
}

// Reads m:ss or mm:ss.
fn read_clock(typed: Str) -> u16? {
  (front, some(back)) = unicode.trim(typed).cut(':') else return none
  if front.size > 2 or back.size != 2 { return none }
  (minutes, seconds) = (try front.parse_digits(10), try back.parse_digits(10))
  if seconds >= 60 { return none }
  u16(60 * minutes + seconds)
}

pub fn custom_from(rows: [Row]) -> Custom? {
  require rows.size == flight_count

  // The form is never refused without a field to say why, and never used while one is wrong.
  claim (result is none) == any at, row in rows {
    name_problem(rows, at) is not none or ready_problem(row) is not none
  }

  var flights = List<Flight>()
  for row in rows {
    ready = try read_clock(row.ready)
    flights.push(Flight { name: unicode.trim(row.name), weight: row.weight, ready })
  }

  Custom.from_flights(flights)
}
