// What becomes of the traffic, and of the reader's order, when one aircraft runs late.
import ./custom { Custom, are_allowed, latest_ready }
import ./order { Order }
import ./schedule { Schedule }
import ./traffic { Flight, FlightId, Traffic }

pub const delay_seconds = 30

// A link can't hold a later time, so the address couldn't reopen the page.
pub fn can_delay(flight: Flight) -> Bool { flight.ready <= latest_ready - delay_seconds }

// Whether each place in the landing order has the flight that it had, and `late` alone has changed,
// by being ready 30 seconds later. Claims spell out the 30, so that they'd fail at a slip in
// `delay_seconds`.
pub spec fn is_delay(
  traffic: Traffic,
  order: Order,
  late: FlightId,
  new_traffic: Traffic,
  new_order: Order,
) -> Bool {
  every place, id in order.ids {
    (was, now) = (traffic.flights[id], new_traffic.flights[new_order.ids[place]])
    now.name == was.name
      and now.weight == was.weight
      and now.ready == was.ready + if id == late { 30 } else { 0 }
  }
}

// Whether, of any two that are now ready together, the one that came first still does.
pub spec fn keeps_turns(order: Order, new_traffic: Traffic, new_order: Order) -> Bool {
  every one, one_id in new_order.ids {
    every other, other_id in new_order.ids {
      if new_traffic.flights[one_id].ready == new_traffic.flights[other_id].ready {
        (one_id < other_id) == (order.ids[one] < order.ids[other])
      }
    }
  }
}

// A late flight may lose its turn under first come, first served, which changes the flights' ids.
// So this also gives the order that lands the same aircraft in the same sequence.
pub fn delayed(traffic: Traffic, order: Order, late: FlightId) -> (Custom, Order) {
  proved require are_allowed(traffic.flights) and can_delay(traffic.flights[late])
  claim is_delay(traffic, order, late, result.0.traffic, result.1)
  claim keeps_turns(order, result.0.traffic, result.1)
  claim never panics

  var rows = traffic.flights
  rows[late].ready += delay_seconds
  custom = Custom.from_flights(rows) else panic("all traffic keeps the rules for custom traffic")
  ids = order.ids.map(id => custom.traffic.id_of(rows[id].name) else panic("no flight is lost"))
  (custom, Order.from_ids(ids) else panic("no two flights share a name"))
}

// Nobody gains by another's delay, and it never grows as it passes down the line.
pub proof fn a_delay_never_grows(traffic: Traffic, order: Order, late: FlightId, after: Schedule) {
  require is_delay(traffic, order, late, after.traffic, after.order)
  require after == Schedule(after.traffic, after.order)
  claim every place, time in Schedule(traffic, order).times {
    time <= after.times[place] <= time + 30
  }
}
