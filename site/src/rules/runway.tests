import ./helpers { order_of, traffic_of }
import ./order { Order }
import ./scenario { Scenario, morning_rush }

fn totals(schedule: Schedule) -> List<Int> { Use.all.map(use => time_spent(schedule, use)) }

test "the morning rush loses six minutes to wake" {
  schedule = Schedule(morning_rush, Order.first_come())
  expect totals(schedule) == [420, 360, 0]
  expect List.filled_by(8, place => gap_behind(schedule, place))
    == [240, 60, 60, 180, 60, 60, 120, 0]
}

test "waiting for an aircraft that hasn't arrived is idle time, and not wake" {
  weights = [wake.Weight.heavy, :light, :light, :light, :light, :light, :light, :light]
  schedule = Schedule(traffic_of(weights, [30, 200, 0, 0, 0, 0, 0, 0]), Order.first_come())
  expect totals(schedule) == [420, 0, 30 + 140]
  expect gap_behind(schedule, 0) == 180
}

test "a wake costs only the time for which the next aircraft is held" {
  // On a quiet night, the only one to wait at all is Wren, for half a minute behind Heron.
  expect totals(Schedule(Scenario.night.traffic(), Order.first_come())) == [420, 30, 430]
}

test "a Super's gap reaches past the Medium behind it" {
  schedule = Schedule(morning_rush, order_of([0, 5, 1, 2, 3, 4, 6, 7]))
  expect (gap_behind(schedule, 0), gap_behind(schedule, 1)) == (240, 80)
  expect stretches(schedule)[6] == Stretch { use: :wake, from: 200, to: 240 }
}

test "a Super's gap stops at the Heavy behind it, whose own wake holds the Light for longer" {
  schedule = Schedule(morning_rush, order_of([0, 3, 1, 2, 4, 5, 6, 7]))
  expect (gap_behind(schedule, 0), gap_behind(schedule, 1)) == (110, 180)
}
