import ./scenario { morning_rush }

test "letting Wren go first costs Condor seventy seconds, and helps only Wren" {
  found = landings(Schedule(morning_rush, Order.first_come().moved(1, 0)))
  expect found[..3].map(it => (it.flight.name, it.time, it.wait, it.shift, it.change)) == [
    ("Wren", 10, 0, -1, -230),
    ("Condor", 70, 70, 1, 70),
    ("Finch", 310, 280, 0, 10),
  ]
}
