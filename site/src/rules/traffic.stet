// The eight aircraft that want to land.
import ./wake { Weight }

pub const flight_count = 8

// A place in a landing order, counted from 0.
pub type Place = Int where 0 <= it < flight_count

// A flight is known by its place under first come, first served.
pub type FlightId = Place

// `ready` is the soonest that it could land, in seconds from the start, if it had the sky to
// itself.
pub data Flight { name: Text, weight: Weight, ready: u16 }

pub data Traffic { flights: List<Flight> }
  where flights.size == flight_count
    and every i in 1..flights.size { flights[i - 1].ready <= flights[i].ready }

// A delay can change a flight's id, but not its name.
pub fn Traffic.id_of(self, name: Str) -> FlightId? {
  try @flights.find_where(flight => flight.name == name)
}

// A Schedule's claims are written in terms of these two, so a slip here would change the rules
// along with the code. Their own claims hold them still.
pub fn Traffic.ready(self, id: FlightId) -> Int {
  claim result == @flights[id].ready

  @flights[id].ready
}

pub fn Traffic.gap(self, leader: FlightId, follower: FlightId) -> wake.Gap {
  claim result == wake.gap(@flights[leader].weight, @flights[follower].weight)

  wake.gap(@flights[leader].weight, @flights[follower].weight)
}
