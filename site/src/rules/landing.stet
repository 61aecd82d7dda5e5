// What a schedule means for each flight, beside first come, first served.
import fields

import ./order { Order }
import ./schedule { Schedule }
import ./traffic { Flight, FlightId, Place, flight_count }

// `shift` and `change` compare it with first come, first served, in places and in seconds. Each is
// negative for a flight that now lands earlier.
pub data Landing {
  key id: FlightId,
  flight: Flight,
  place: Place,
  time: Int,
  wait: Int,
  shift: Int,
  change: Int,
}

pub Landing is fields.Fields

// How much later a flight lands than it would under first come, first served.
pub spec fn change_for(schedule: Schedule, id: FlightId) -> Int {
  schedule.time_of(id) - Schedule(schedule.traffic, Order.first_come()).time_of(id)
}

pub fn landings(schedule: Schedule) -> List<Landing> {
  claim result.size == flight_count
  claim every place, landing in result {
    landing.id == schedule.order.ids[place]
      and landing.flight == schedule.traffic.flights[landing.id]
      and landing.place == place
      and landing.time == schedule.times[place]
  }

  claim every landing in result {
    landing.flight.ready + landing.wait == landing.time
      and Order.first_come().place_of(landing.id) + landing.shift == landing.place
      and landing.change == change_for(schedule, landing.id)
  }

  // Nobody is shown as having waited for less than no time, or as losing more than they've waited.
  claim every landing in result { landing.wait >= max(landing.change, 0) }

  first_come = Schedule(schedule.traffic, Order.first_come())
  var found = List<Landing>()
  for place, id in schedule.order.ids {
    time = schedule.times[place]
    found.push(Landing {
      id,
      flight: schedule.traffic.flights[id],
      place,
      time,
      wait: schedule.wait_of(id),
      shift: place - id,
      change: time - first_come.time_of(id),
    })
  }

  found
}
