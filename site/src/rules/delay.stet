// What becomes of the traffic, and of the reader's order, when one aircraft runs late.
import ./custom { Custom, latest_ready }
import ./order { Order }
import ./traffic { Flight, FlightId, Traffic }

pub const delay_seconds = 30

// A link can't hold a later time, so the address couldn't reopen the page.
pub fn can_delay(flight: Flight) -> Bool { flight.ready <= latest_ready - delay_seconds }

// A late flight may lose its turn under first come, first served, which changes the flights' ids.
// So this also gives the order that lands the same aircraft in the same sequence.
pub fn delayed(traffic: Traffic, order: Order, late: FlightId) -> (Custom, Order) {
  require can_delay(traffic.flights[late])

  var rows = traffic.flights
  rows[late].ready += delay_seconds
  custom = Custom.from_flights(rows) else panic("all traffic keeps the rules for custom traffic")
  ids = order.ids.map(id => custom.traffic.id_of(rows[id].name) else panic("no flight is lost"))
  (custom, Order.from_ids(ids) else panic("no two flights share a name"))
}
