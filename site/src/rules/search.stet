// Finds the best order in which nobody moves more than a given number of places.
import ./landing { change_for, setback_of }
import ./order { Limit, Order, may_take }
import ./schedule { Schedule, are_prompt, soonest_landing, waiting_in }
import ./traffic { FlightId, Traffic, flight_count }
import ./wake { shortest_gap }

// The best order is the one that finishes first. Of those that tie, it's the one that's kindest to
// its worst-off flight, and then the one with the least waiting in all.
pub fn best_schedule(traffic: Traffic, limit: Limit) -> Schedule {
  claim result.traffic == traffic
  claim every place, id in result.order.ids { (place - id).abs() <= limit }
  claim result.finish() <= Schedule(traffic, Order.first_come()).finish()
  claim every rival: Schedule {
    if is_allowed(rival, traffic, limit) { result.finish() <= rival.finish() }
  }

  claim every rival: Schedule {
    if is_allowed(rival, traffic, limit) and rival.finish() == result.finish() {
      setback_of(result) <= setback_of(rival)
        and if setback_of(result) == setback_of(rival) { waiting_in(result) <= waiting_in(rival) }
    }
  }

  // Nobody is ever set back unless the runway gains by it.
  claim result.finish() < Schedule(traffic, Order.first_come()).finish()
    or every id in 0..flight_count { change_for(result, id) <= 0 }

  claim terminates
  claim never panics except ["deep recursion"]

  first_come = Schedule(traffic, Order.first_come())
  var best = first_come
  try_every_ending(first_come, limit, [], [], edit best)
  best
}

spec fn is_allowed(schedule: Schedule, traffic: Traffic, limit: Limit) -> Bool {
  schedule.traffic == traffic and schedule.order.is_within(limit)
}

spec fn is_no_worse(one: Schedule, other: Schedule, first_come: Schedule) -> Bool {
  if one.finish() != other.finish() { return one.finish() < other.finish() }
  if one.worst_setback(first_come) != other.worst_setback(first_come) {
    return one.worst_setback(first_come) < other.worst_setback(first_come)
  }

  waiting_in(one) <= waiting_in(other)
}

// Whether `rival` begins with these flights, and lands none of them before these times.
spec fn begins_no_sooner(rival: Schedule, ids: [FlightId], times: [Int]) -> Bool {
  ids.size == times.size <= flight_count
    and every i in 0..ids.size { rival.order.ids[i] == ids[i] and rival.times[i] >= times[i] }
}

// Tries each order that begins with `ids`, which land at `times`, and keeps any that beats `best`.
fn try_every_ending(
  first_come: Schedule,
  limit: Limit,
  ids: [FlightId],
  times: [Int],
  edit best: Schedule,
) {
  proved require ids.size == times.size <= flight_count and ids.all_distinct(id => id)
  proved require every place, id in ids { may_take(id, place, limit) }
  proved require are_prompt(times)
  proved require is_allowed(best, first_come.traffic, limit)
  decreases flight_count - ids.size
  claim is_allowed(best, first_come.traffic, limit)
  claim is_no_worse(best, old best, first_come)
  claim every rival: Schedule {
    if is_allowed(rival, first_come.traffic, limit) and begins_no_sooner(rival, ids, times) {
      is_no_worse(best, rival, first_come)
    }
  }

  traffic = first_come.traffic
  if soonest_finish(ids, times) > best.finish() { return }
  if ids.size >= flight_count {
    order = Order.from_ids(ids) else panic("the search never repeats a flight")
    candidate = Schedule(traffic, order)
    prove every rival: Schedule {
      if rival.traffic == traffic and begins_no_sooner(rival, ids, times) {
        is_no_worse(candidate, rival, first_come)
      }
    } by {
      landing_later_never_helps(candidate, rival, first_come)
    }

    if cost(candidate, first_come) < cost(best, first_come) { best = candidate }
    return
  }

  for id in 0..flight_count {
    invariant every rival: Schedule {
      if is_allowed(rival, traffic, limit)
          and begins_no_sooner(rival, ids, times)
          and rival.order.ids[ids.size] < id {
        is_no_worse(best, rival, first_come)
      }
    }

    if ids.has(id) or not may_take(id, ids.size, limit) { continue }
    time = soonest_landing(traffic, ids, times, id)
    try_every_ending(first_come, limit, ids + [id], times + [time], edit best)
  }
}

// Even if there's no more wake to wait for, each flight that's left needs its turn on the runway.
fn soonest_finish(ids: [FlightId], times: [Int]) -> Int {
  claim every rival: Schedule {
    if begins_no_sooner(rival, ids, times) { result <= rival.finish() }
  }

  latest = times.last() else return 0
  latest + (flight_count - ids.size) * shortest_gap
}

fn cost(schedule: Schedule, first_come: Schedule) -> (Int, Int, Int) {
  claim result.0 == schedule.finish()
  claim never panics

  (schedule.finish(), schedule.worst_setback(first_come), schedule.total_wait())
}

// That's why the search needs to try only one schedule for each order.
proof fn landing_later_never_helps(prompt: Schedule, late: Schedule, first_come: Schedule) {
  require prompt.traffic == late.traffic and prompt.order == late.order
  require every place in 0..flight_count { prompt.times[place] <= late.times[place] }
  claim prompt.worst_setback(first_come) <= late.worst_setback(first_come)
  claim waiting_in(prompt) <= waiting_in(late)
}
