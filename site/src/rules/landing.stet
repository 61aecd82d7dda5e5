// What a schedule means for each flight, beside first come, first served.
import fields

import ./order { Order }
import ./schedule { Schedule }
import ./traffic { Flight, FlightId, Place, flight_count }

// `shift` and `change` compare it with first come, first served, in places and in seconds. Each is
// negative for a flight that now lands earlier.
pub data Landing {
  key id: FlightId,
  flight: Flight,
  place: Place,
  time: Int,
  wait: Int,
  shift: Int,
  change: Int,
}

pub Landing is fields.Fields

// How much later a flight lands than it would under first come, first served.
pub spec fn change_for(schedule: Schedule, id: FlightId) -> Int {
  schedule.time_of(id) - Schedule(schedule.traffic, Order.first_come()).time_of(id)
}

pub fn landings(schedule: Schedule) -> List<Landing> {
  claim result.size == flight_count
  claim every place, landing in result {
    landing.id == schedule.order.ids[place]
      and landing.flight == schedule.traffic.flights[landing.id]
      and landing.place == place
      and landing.time == schedule.times[place]
  }

  claim every landing in result {
    landing.flight.ready + landing.wait == landing.time
      and Order.first_come().place_of(landing.id) + landing.shift == landing.place
      and landing.change == change_for(schedule, landing.id)
  }

  // Nobody is shown as having waited for less than no time, or as losing more than they've waited.
  claim every landing in result { landing.wait >= max(landing.change, 0) }
  claim never panics

  first_come = Schedule(schedule.traffic, Order.first_come())
  var found = List<Landing>()
  for place, id in schedule.order.ids {
    time = schedule.times[place]
    found.push(Landing {
      id,
      flight: schedule.traffic.flights[id],
      place,
      time,
      wait: schedule.wait_of(id),
      shift: place - id,
      change: time - first_come.time_of(id),
    })
  }

  found
}

pub type Direction = sooner | same | later

pub fn direction(change: Int) -> Direction {
  claim (result == :sooner) == (change < 0) and (result == :later) == (change > 0)

  if change < 0 { :sooner } else if change == 0 { :same } else { :later }
}

// Those who land sooner than under first come, first served, or later, or at the same time.
pub fn landings_going(schedule: Schedule, way: Direction) -> List<Landing> {
  claim are_from(result, schedule)
  claim every id in 0..flight_count {
    is_listed(id, result) == (direction(change_for(schedule, id)) == way)
  }

  claim never panics

  landings(schedule).filter(landing => direction(landing.change) == way)
}

// Whoever loses the most time. Several may tie, and it's empty if nobody loses any.
pub fn hardest_hit(schedule: Schedule) -> List<Landing> {
  claim are_from(result, schedule)
  claim every id in 0..flight_count {
    is_listed(id, result) == (0 < change_for(schedule, id) == setback_of(schedule))
  }

  claim never panics

  worst = schedule.worst_setback(Schedule(schedule.traffic, Order.first_come()))
  landings(schedule).filter(landing => 0 < landing.change == worst)
}

// The most that anyone loses against first come, first served.
pub spec fn setback_of(schedule: Schedule) -> Int {
  schedule.worst_setback(Schedule(schedule.traffic, Order.first_come()))
}

// Whether these are some of the schedule's landings, with none repeated.
pub spec fn are_from(chosen: [Landing], schedule: Schedule) -> Bool {
  chosen.all_distinct(landing => landing.id)
    and every landing in chosen { landings(schedule).has(landing) }
}

pub spec fn is_listed(id: FlightId, chosen: [Landing]) -> Bool {
  any landing in chosen { landing.id == id }
}
