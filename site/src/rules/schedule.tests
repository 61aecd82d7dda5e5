import ./helpers { order_of, traffic_of }
import ./scenario { morning_rush }

test "first come, first served takes thirteen minutes in the morning rush" {
  schedule = Schedule(morning_rush, Order.first_come())
  expect schedule.times == [0, 240, 300, 360, 540, 600, 660, 780]
  expect schedule.finish() == 780
  expect schedule.total_wait() == 2770
}

test "a flight's time and wait follow it to its new place" {
  schedule = Schedule(morning_rush, order_of([1, 2, 0, 3, 4, 5, 6, 7]))
  expect schedule.times == [10, 70, 130, 240, 420, 480, 540, 660]
  expect (schedule.time_of(2), schedule.wait_of(2)) == (70, 40)
}

test "a Super's wake holds a Light back even with a Medium between them" {
  schedule = Schedule(morning_rush, order_of([0, 5, 1, 2, 3, 4, 6, 7]))
  expect schedule.times[..3] == [0, 140, 240]
}

test "the runway stands empty until the first in the order can get there" {
  schedule = Schedule(morning_rush, Order.first_come().moved(7, 0))
  expect schedule.times[..2] == [200, 260]
}

test "flights that are ready at the same moment land a minute apart" {
  schedule = Schedule(traffic_of([:light; 8], [0; 8]), Order.first_come())
  expect schedule.times == [0, 60, 120, 180, 240, 300, 360, 420]
}
