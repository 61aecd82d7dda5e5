import ./helpers { airline_word, order_of }
import ./scenario { Scenario, deal_count }

fn traffic_from(word: Str) -> Traffic {
  (Scenario.from_word(word) else panic("no such traffic")).traffic()
}

// The first four aircraft under first come, first served, and then in the reader's order, which
// begins as N45X, UAE7, DAL9, BAW12.
fn after_delaying(name: Str) -> Text {
  traffic = traffic_from(airline_word)
  late = traffic.id_of(name) else panic("no such flight")
  (custom, order) = delayed(traffic, order_of([2, 0, 3, 1, 4, 5, 6, 7]), late)
  arrivals = custom.traffic.flights[..4].map(flight => "{flight.name} {flight.ready}")
  "{arrivals.join(", ")}: {order.ids[..4].map(id => "{id + 1}").join("")}"
}

test after_delaying {
  "UAE7"  => "BAW12 30, UAE7 60, N45X 65, DAL9 95: 3241"
  "BAW12" => "UAE7 30, BAW12 60, N45X 65, DAL9 95: 3142"
  "N45X"  => "UAE7 30, BAW12 30, N45X 95, DAL9 95: 3142"
  "N8"    => "UAE7 30, BAW12 30, N45X 65, DAL9 95: 3142"
}

test "an aircraft can fall behind all the others at once" {
  traffic = traffic_from("A.L.0-B.L.0-C.L.0-D.L.0-E.L.0-F.L.0-G.L.0-H.L.29")
  (custom, order) = delayed(traffic, Order.first_come(), 0)
  expect custom.word() == "B.L.0-C.L.0-D.L.0-E.L.0-F.L.0-G.L.0-H.L.29-A.L.30"
  expect order.ids == [7, 0, 1, 2, 3, 4, 5, 6]
}

test "a delay may reach 20:00, but not pass it" {
  flights =
    [0, 1170, 1171, 1200].map(ready => Flight { name: "Owl", weight: :medium, ready: u16(ready) })
  expect flights.map(can_delay) == [true, true, false, false]
}

test "every deal can run late" {
  for deal in 1..=deal_count {
    traffic = Scenario.dealt(deal).traffic()
    (custom, order) = delayed(traffic, Order.first_come(), 7)
    expect custom.traffic.flights[order.ids[7]].ready == traffic.flights[7].ready + 30
  }
}
