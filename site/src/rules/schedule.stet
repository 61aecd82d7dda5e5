// When each flight lands, once the order has been chosen.
import ./order { Order }
import ./traffic { FlightId, Traffic, flight_count }
import ./wake { longest_gap }

const one_day = 24 * 60 * 60

// `times` has the landing time for each place. The page only ever draws a Schedule, so these claims
// cover first come, first served, the reader's order and the revealed one alike.
pub type Schedule {
  pub readonly traffic: Traffic,
  pub readonly order: Order,
  pub readonly times: List<Int>,
}
  claim @times.size == flight_count
  // Nobody lands before they could arrive.
  claim every place in 0..flight_count {
    @times[place] >= @traffic.flights[@order.ids[place]].ready
  }
  // Everybody keeps the table's gap behind every earlier aircraft.
  claim every later in 0..flight_count {
    every earlier in 0..later {
      @times[later] - @times[earlier] >= @traffic.gap(@order.ids[earlier], @order.ids[later])
    }
  }
  // This keeps totals from overflowing. Any order of any traffic can land within a day, so it only
  // leaves out schedules that are slower than all of those.
  claim every time in @times { time < one_day }

// Lands each flight in turn, as soon as the rules allow.
pub fn Schedule.new(traffic: Traffic, order: Order) -> Schedule {
  claim result.traffic == traffic and result.order == order

  // Nobody waits a second longer than they have to.
  claim every place, id in order.ids {
    result.times[place] == traffic.ready(id) or any ahead in 0..place {
      result.times[place] == result.times[ahead] + traffic.gap(order.ids[ahead], id)
    }
  }

  claim every rival: Schedule {
    if rival.traffic == traffic and rival.order == order {
      result.finish() <= rival.finish()
        and every place in 0..flight_count { result.times[place] <= rival.times[place] }
    }
  }

  claim never panics

  var times = List<Int>()
  for place, id in order.ids {
    invariant every rival: Schedule {
      if rival.traffic == traffic and rival.order == order {
        every i in 0..place { times[i] <= rival.times[i] }
      }
    }

    times.push(soonest_landing(traffic, order.ids[..place], times, id))
  }

  Schedule { traffic, order, times }
}

// Whether each time is no later than the last flight could arrive, plus the longest gap for each
// flight ahead of it.
pub spec fn are_prompt(times: [Int]) -> Bool {
  every place, time in times { time <= u16.max_value() + place * longest_gap }
}

// The soonest that a flight can land behind the flights `ahead`, which land at `times`.
pub fn soonest_landing(traffic: Traffic, ahead: [FlightId], times: [Int], id: FlightId) -> Int {
  require ahead.size == times.size
  proved require are_prompt(times)
  claim result <= u16.max_value() + times.size * longest_gap
  claim result >= traffic.ready(id)
  claim every i in 0..ahead.size { result >= times[i] + traffic.gap(ahead[i], id) }
  claim result == traffic.ready(id)
    or any i in 0..ahead.size { result == times[i] + traffic.gap(ahead[i], id) }

  var soonest = traffic.ready(id)
  for i, leader in ahead { soonest = max(soonest, times[i] + traffic.gap(leader, id)) }

  soonest
}

pub fn Schedule.finish(self) -> Int {
  claim @times.has(result) and every time in @times { time <= result }

  @times[flight_count - 1]
}

pub fn Schedule.time_of(self, id: FlightId) -> Int {
  claim every place, lander in @order.ids {
    if lander == id { result == @times[place] }
  }

  @times[@order.place_of(id)]
}

pub fn Schedule.wait_of(self, id: FlightId) -> Int {
  claim result >= 0
  claim @traffic.flights[id].ready + result == @time_of(id)
  claim never panics

  @time_of(id) - @traffic.ready(id)
}

// The time from when each flight could land until it does, all added up.
pub spec fn waiting_in(schedule: Schedule) -> Int {
  (flights, ids) = (schedule.traffic.flights, schedule.order.ids)
  range_list(0, flight_count).sum(place => schedule.times[place] - flights[ids[place]].ready)
}

pub fn Schedule.total_wait(self) -> Int {
  claim result == waiting_in(self)
  claim never panics

  @order.ids.sum(id => @wait_of(id))
}

// The most that any one flight lands later than it does in `baseline`, or 0 if none does.
pub fn Schedule.worst_setback(self, baseline: Schedule) -> Int {
  claim every id in 0..flight_count { @time_of(id) - baseline.time_of(id) <= result }
  claim result == 0 or any id in 0..flight_count { @time_of(id) - baseline.time_of(id) == result }
  claim result >= 0
  claim never panics

  var worst = 0
  for id in 0..flight_count { worst = max(worst, @time_of(id) - baseline.time_of(id)) }
  worst
}

// Whatever the table says, two aircraft are never on the runway in the same minute. The 60 is
// spelled out so that this would fail if the table and `shortest_gap` were lowered together.
pub proof fn runway_is_never_shared(schedule: Schedule, one: FlightId, other: FlightId) {
  claim one == other or (schedule.time_of(one) - schedule.time_of(other)).abs() >= 60
}

// This names the weights itself, so it would fail if a leader and a follower were ever mixed up.
pub proof fn light_aircraft_stay_well_back(schedule: Schedule, large: FlightId, light: FlightId) {
  require schedule.traffic.flights[large].weight is :heavy | :super
  require schedule.traffic.flights[light].weight == :light
  claim not (0 <= schedule.time_of(light) - schedule.time_of(large) < 180)
}
