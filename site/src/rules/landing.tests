import ./helpers { order_of, traffic_of }
import ./scenario { morning_rush }

test "letting Wren go first costs Condor seventy seconds, and helps only Wren" {
  found = landings(Schedule(morning_rush, Order.first_come().moved(1, 0)))
  expect found[..3].map(it => (it.flight.name, it.time, it.wait, it.shift, it.change)) == [
    ("Wren", 10, 0, -1, -230),
    ("Condor", 70, 70, 1, 70),
    ("Finch", 310, 280, 0, 10),
  ]
}

fn ids_of(chosen: [Landing]) -> List<FlightId> { chosen.map(landing => landing.id) }

test "two flights can tie for the worst setback, and one that loses less isn't among them" {
  schedule = Schedule(traffic_of([:light; 8], [0; 8]), order_of([1, 2, 0, 4, 5, 3, 7, 6]))
  expect ids_of(hardest_hit(schedule)) == [0, 3]
  expect ids_of(landings_going(schedule, :later)) == [0, 3, 6]
  expect ids_of(landings_going(schedule, :sooner)) == [1, 2, 4, 5, 7]
}

expect hardest_hit(Schedule(morning_rush, Order.first_come())).is_empty()
