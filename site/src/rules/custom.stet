// Traffic that a class has written for itself, and how a link spells it.
import unicode

import ./traffic { Flight, Traffic, flight_count }
import ./wake { Weight }

pub const longest_name = 7
pub const latest_ready = 20 * 60

pub type Custom { pub readonly traffic: Traffic }
  claim are_allowed(@traffic.flights)

// These two spell out the page's limits: 7 characters to a name, 8 flights, and 1200 seconds, which
// is 20:00. If they used the constants, a slip in one would change the rule along with the code.
pub spec fn is_allowed_name(name: [u8]) -> Bool {
  1 <= name.size <= 7 and every c in name { 'A' <= c <= 'Z' or 'a' <= c <= 'z' or '0' <= c <= '9' }
}

pub spec fn are_allowed(flights: [Flight]) -> Bool {
  flights.size == 8
    and flights.all_distinct(flight => flight.name.lower_ascii())
    and every flight in flights { is_allowed_name(flight.name) and flight.ready <= 1200 }
}

// The rows may be in any order. Returns none if they break a rule.
pub fn Custom.from_flights(rows: [Flight]) -> Custom? {
  claim (result is not none) == are_allowed(rows)

  // These are the same flights, by ready time, and a tie goes to the higher row.
  claim if result is some(custom) {
    keeps_ties(custom.traffic.flights, rows, (one, other) => one.ready < other.ready)
  }

  if rows.size != flight_count { return none }
  for row, flight in rows {
    if not is_name(flight.name) or flight.ready > latest_ready { return none }
    if rows[..row].any(above => are_alike(above.name, flight.name)) { return none }
  }

  Custom { traffic: Traffic { flights: rows.sorted_by(flight => flight.ready) } }
}

pub fn is_name(name: Str) -> Bool {
  claim result == is_allowed_name(name)

  1 <= name.size <= longest_name and name.bytes.all(c => c is 'A'..='Z' | 'a'..='z' | '0'..='9')
}

pub fn are_alike(name: Str, other: Str) -> Bool { name.lower_ascii() == other.lower_ascii() }

// Eight flights joined by "-", each like BAW12.H.30.
pub fn Custom.word(self) -> Text {
  claim Custom.from_word(result) == self

  words = @traffic.flights.map(flight_word)
  proof splitting_undoes_joining(words)
  word = words.join("-")
  prove spell(word.parts('-'), @traffic.flights)
  word
}

proof fn splitting_undoes_joining(words: [[u8]]) {
  require words.size > 0 and every word in words { not word.has('-') }
  claim words.join("-").parts('-') == words

  if words.size > 1 { splitting_undoes_joining(words[..words.size - 1]) }
}

pub fn Custom.from_word(word: Str) -> Custom? { Custom.from_flights(try read_flights(word)) }

// Stops at a ninth flight, however long the word is.
fn read_flights(word: Str) -> List<Flight>? {
  claim every flights: List<Flight> {
    if flights.size == 8 and spell(word.parts('-'), flights) { result == some(flights) }
  }

  // So no word that names other traffic can be taken for these.
  claim result is none or word.has('.')
  claim never panics
  claim terminates

  var rows = List<Flight>()
  for part in word.split('-') {
    invariant rows.size <= 8 and _rest.remaining() == word.parts('-')[rows.size..]
    invariant rows.is_empty() or word.has('.')
    invariant every flights: List<Flight> {
      if spell(word.parts('-'), flights) { rows == flights[..rows.size] }
    }

    if rows.size == flight_count { return none }
    rows.push(try read_flight(part))
  }

  rows
}

spec fn spell(parts: [[u8]], flights: [Flight]) -> Bool {
  parts.size == flights.size and every i, flight in flights { spells(parts[i], flight) }
}

spec fn spells(word: [u8], flight: Flight) -> Bool {
  is_allowed_name(flight.name) and word == "{flight.name}.{flight.weight.letter}.{flight.ready}"
}

fn flight_word(flight: Flight) -> Text {
  claim if is_allowed_name(flight.name) { spells(result, flight) and not result.has('-') }

  "{flight.name}.{flight.weight.letter}.{flight.ready}"
}

fn read_flight(word: Str) -> Flight? {
  claim every flight: Flight {
    if spells(word, flight) { result == flight }
  }

  (name, some(rest)) = word.cut('.') else return none
  (letter, some(seconds)) = rest.cut('.') else return none
  Flight {
    name: unicode.trim(name),
    weight: try Weight.all.first_where(weight => letter.equals_no_case_ascii(weight.letter)),
    ready: try u16.of(try unicode.trim(seconds).parse_digits(10)),
  }
}
