// Traffic that a class has written for itself, and how a link spells it.
import unicode

import ./traffic { Flight, Traffic, flight_count }
import ./wake { Weight }

pub const longest_name = 7
pub const latest_ready = 20 * 60

pub type Custom { pub readonly traffic: Traffic }
  claim are_allowed(@traffic.flights)

pub spec fn is_allowed_name(name: [u8]) -> Bool {
  1 <= name.size <= 7 and every c in name { 'A' <= c <= 'Z' or 'a' <= c <= 'z' or '0' <= c <= '9' }
}

pub spec fn are_allowed(flights: [Flight]) -> Bool {
  flights.size == 8
    and flights.all_distinct(flight => flight.name.lower_ascii())
    and every flight in flights { is_allowed_name(flight.name) and flight.ready <= 1200 }
}

// The rows may be in any order. Returns none if they break a rule.
pub fn Custom.from_flights(rows: [Flight]) -> Custom? {
  claim (result is not none) == are_allowed(rows)

  // These are the same flights, by ready time, and a tie goes to the higher row.
  claim if result is some(custom) {
    keeps_ties(custom.traffic.flights, rows, (one, other) => one.ready < other.ready)
  }

  if rows.size != flight_count { return none }
  for row, flight in rows {
    if not is_name(flight.name) or flight.ready > latest_ready { return none }
    if rows[..row].any(above => are_alike(above.name, flight.name)) { return none }
  }

  Custom { traffic: Traffic { flights: rows.sorted_by(flight => flight.ready) } }
}

pub fn is_name(name: Str) -> Bool {
  claim result == is_allowed_name(name)

  1 <= name.size <= longest_name and name.bytes.all(c => c is 'A'..='Z' | 'a'..='z' | '0'..='9')
}

pub fn are_alike(name: Str, other: Str) -> Bool { name.lower_ascii() == other.lower_ascii() }

// Eight flights joined by "-", each like BAW12.H.30.
pub fn Custom.word(self) -> Text {
  claim Custom.from_word(result) == self

  @traffic.flights.map(flight_word).join("-")
}

pub fn Custom.from_word(word: Str) -> Custom? {
  var rows = List<Flight>()
  for part in word.split('-') { rows.push(try read_flight(part)) }
  Custom.from_flights(rows)
}

fn flight_word(flight: Flight) -> Text { "{flight.name}.{flight.weight.letter}.{flight.ready}" }

fn read_flight(word: Str) -> Flight? {
  [name, letter, seconds] = word.split('.').list() else return none
  Flight {
    name: unicode.trim(name),
    weight: try Weight.all.first_where(weight => weight.letter == letter.upper_ascii()),
    ready: try u16.of(try unicode.trim(seconds).parse_digits(10)),
  }
}
