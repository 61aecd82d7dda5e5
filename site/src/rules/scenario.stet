// The traffic that a reader can choose from. The page's own aircraft are named for birds of about
// their size.
import random

import ./custom { Custom, are_allowed }
import ./traffic { Flight, Traffic, flight_count }
import ./wake { Weight }

// The same deal always gives the same traffic, so that a whole class can work on one.
pub const deal_count = 9999
pub type Deal = Int where 1 <= it <= deal_count

pub type Scenario = morning | club | night | dealt(Deal) | custom(Custom)

pub fn Scenario.traffic(self) -> Traffic {
  // So any traffic can become custom traffic, as it does after a delay.
  claim are_allowed(result.flights)

  match self {
    :morning => morning_rush
    :club => flying_club
    :night => quiet_night
    :dealt(deal) => dealt_traffic(deal)
    :custom(custom) => custom.traffic
  }
}

pub fn Scenario.title(self) -> Text {
  match self {
    :morning => "Morning rush"
    :club => "Flying club"
    :night => "Quiet night"
    :dealt(deal) => "Random traffic {deal}"
    :custom(_) => "Custom traffic"
  }
}

// The word that stands for it in the page's address.
pub fn Scenario.word(self) -> Text {
  claim Scenario.from_word(result) == self

  match self {
    :morning => "morning"
    :club => "club"
    :night => "night"
    :dealt(deal) => "{deal}"
    :custom(custom) => custom.word()
  }
}

pub fn Scenario.from_word(word: Str) -> Scenario? {
  if word.to_int() is some(number) { return :dealt(try Deal.of(number)) }
  match word.lower_ascii() {
    "morning" => :morning
    "club" => :club
    "night" => :night
    else => :custom(try Custom.from_word(word))
  }
}

// The traffic to deal in place of this one, given a number that's been drawn at random.
pub fn Scenario.next_deal(self, drawn: Deal) -> Scenario {
  claim result is :dealt(_) and result != self
  claim self == :dealt(drawn) or result == :dealt(drawn)

  if self == :dealt(drawn) { :dealt(drawn % deal_count + 1) } else { :dealt(drawn) }
}

pub const morning_rush = Traffic {
  flights: [
    Flight { name: "Condor", weight: :super, ready: 0 },
    Flight { name: "Wren", weight: :light, ready: 10 },
    Flight { name: "Finch", weight: :light, ready: 30 },
    Flight { name: "Heron", weight: :heavy, ready: 80 },
    Flight { name: "Pipit", weight: :light, ready: 100 },
    Flight { name: "Gull", weight: :medium, ready: 120 },
    Flight { name: "Stork", weight: :heavy, ready: 170 },
    Flight { name: "Raven", weight: :medium, ready: 200 },
  ],
}

const flying_club = Traffic {
  flights: [
    Flight { name: "Condor", weight: :super, ready: 0 },
    Flight { name: "Wren", weight: :light, ready: 30 },
    Flight { name: "Gull", weight: :medium, ready: 50 },
    Flight { name: "Finch", weight: :light, ready: 80 },
    Flight { name: "Pipit", weight: :light, ready: 120 },
    Flight { name: "Raven", weight: :medium, ready: 180 },
    Flight { name: "Heron", weight: :heavy, ready: 200 },
    Flight { name: "Robin", weight: :light, ready: 240 },
  ],
}

const quiet_night = Traffic {
  flights: [
    Flight { name: "Owl", weight: :medium, ready: 0 },
    Flight { name: "Heron", weight: :heavy, ready: 90 },
    Flight { name: "Wren", weight: :light, ready: 240 },
    Flight { name: "Condor", weight: :super, ready: 330 },
    Flight { name: "Raven", weight: :medium, ready: 480 },
    Flight { name: "Robin", weight: :light, ready: 600 },
    Flight { name: "Stork", weight: :heavy, ready: 690 },
    Flight { name: "Finch", weight: :light, ready: 880 },
  ],
}

const fleet: List<(Text, Weight)> = [
  ("Wren", :light), ("Finch", :light), ("Pipit", :light), ("Robin", :light),
  ("Gull", :medium), ("Raven", :medium), ("Owl", :medium),
  ("Heron", :heavy), ("Stork", :heavy), ("Swan", :heavy),
  ("Condor", :super), ("Pelican", :super),
]

// The flights come 10 to 60 seconds apart, which is at least as fast as a runway can take them.
fn dealt_traffic(deal: Deal) -> Traffic {
  claim are_allowed(result.flights)

  var rng = random.new(deal), flights = List<Flight>(), ready = 0
  drawn = rng.sample(fleet, flight_count)
  prove drawn.all_distinct(bird => bird.0.lower_ascii())
  for (name, weight) in drawn {
    invariant every i, flight in flights { flight.name == drawn[i].0 and flight.ready <= 420 }

    flights.push(Flight { name, weight, ready: u16(ready) })
    ready += 10 * (1 + rng.below(6))
  }

  Traffic { flights }
}
