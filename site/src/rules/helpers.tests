import ./order { Order }
import ./traffic { Flight, FlightId, Traffic }
import ./wake { Weight }

// Each flight is ready `pauses` seconds after the one before it.
pub fn traffic_of(weights: [Weight; 8], pauses: [u8; 8]) -> Traffic {
  var flights = List<Flight>(), ready: u16 = 0
  for i, weight in weights {
    ready += pauses[i]
    flights.push(Flight { name: "Flight {i}", weight, ready })
  }

  Traffic { flights }
}

pub fn order_of(ids: [FlightId]) -> Order { Order.from_ids(ids) else panic("that isn't an order") }

// Eight Lights with the widest of names. Seven come at once, and the last as late as it can.
pub const crowd_word =
  List.filled_by(8, i => "WWWWWW{i + 1}.L.{if i < 7 { 0 } else { 1200 }}").join("-")

// Custom traffic, as a link spells it.
pub const airline_word =
  "UAE7.S.30-BAW12.H.30-N45X.L.65-DAL9.M.95-GABCD.L.127-KLM60.H.150-EZY3.M.221-N8.L.245"
