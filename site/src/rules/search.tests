import ./helpers { traffic_of }
import ./scenario { Scenario, morning_rush }
import ./wake { Weight }

// These answers came from a separate program.
test "each extra place tightens the morning rush" {
  finishes = List.filled_by(8, limit => best_schedule(morning_rush, limit).finish())
  expect finishes == [780, 600, 560, 530, 510, 500, 480, 450]
  expect best_schedule(morning_rush, 0).order == Order.first_come()
  expect best_schedule(morning_rush, 1).order.ids == [1, 0, 3, 2, 4, 5, 7, 6]
  expect best_schedule(morning_rush, 2).order.ids == [1, 0, 3, 5, 2, 4, 7, 6]
  expect best_schedule(morning_rush, 7).order.ids == [1, 2, 4, 5, 7, 3, 6, 0]
}

test "nobody is moved when moving gains nothing" {
  expect best_schedule(traffic_of([:heavy; 8], [0; 8]), 3).order == Order.first_come()
  spread_out =
    traffic_of([:super, :light, :heavy, :light, :medium, :light, :super, :light], [255; 8])
  expect best_schedule(spread_out, 7).order == Order.first_come()
}

// Every order within the limit that begins with `start`.
fn model_orders(start: [Int], limit: Int) -> List<List<Int>> {
  if start.size == 8 { return [start] }
  var orders = List<List<Int>>()
  for id in 0..8 {
    if not start.has(id) and (id - start.size).abs() <= limit {
      orders.append(model_orders(start + [id], limit))
    }
  }

  orders
}

// Each flight's landing time. Here a landing pushes back those behind it, where the real code has
// each flight look ahead.
fn model_times(traffic: Traffic, ids: [Int]) -> List<Int> {
  var times = traffic.flights.map(flight => Int(flight.ready))
  for place, leader in ids {
    for follower in ids[place + 1..] {
      gap = wake.gap(traffic.flights[leader].weight, traffic.flights[follower].weight)
      times[follower] = max(times[follower], times[leader] + gap)
    }
  }

  times
}

fn model_cost(traffic: Traffic, ids: [Int]) -> (Int, Int, Int) {
  (before, after) = (model_times(traffic, [0, 1, 2, 3, 4, 5, 6, 7]), model_times(traffic, ids))
  setbacks = List.filled_by(8, id => after[id] - before[id])
  (after.sorted()[7], setbacks.sorted()[7], after.sum())
}

fn expect_the_models_cost(traffic: Traffic, limit: Limit) {
  found = best_schedule(traffic, limit).order.ids.map(id => Int(id))
  expect model_orders([], limit).map(ids => model_cost(traffic, ids)).min()
    == model_cost(traffic, found)
}

// The model is too slow to try the loose limits on hundreds of inputs. The next tests have those.
type TightLimit = Int where 0 <= it <= 2

test "ties go to the fairest order" (weights: [Weight; 8], pauses: [u8; 8], limit: TightLimit) {
  expect_the_models_cost(traffic_of(weights, pauses), limit)
}

test "ties go to the fairest order at every limit of the morning rush" {
  expect_the_models_cost(morning_rush, each(0..8))
}

test "ties go to the fairest order at the loose limits of other traffic" {
  set_time_limit(120s)
  expect_the_models_cost(each(Scenario.club, :night, :dealt(77)).traffic(), each(3..8))
}

test "ties go to the fairest order when everyone comes at once, as late as they can" {
  crowd = Traffic {
    flights: morning_rush.flights.map(flight => traffic.Flight {
      ..flight,
      ready: u16.max_value(),
    }),
  }

  expect_the_models_cost(crowd, each(1, 4, 7))
}
