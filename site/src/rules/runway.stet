// Where the runway's time goes, from the start until the last landing.
import ./schedule { Schedule }
import ./traffic { Place, flight_count }
import ./wake { shortest_gap }

pub type Use = landing | wake | idle

pub data Stretch { use: Use, from: Int, to: Int }

// After each landing, the runway is busy for a minute, and then idle until the next aircraft could
// be there. Only what's left is lost to wake, since a wake costs nothing while nobody is waiting. A
// stretch may be empty, so every schedule has as many, and a drawing can slide from one to another.
pub fn stretches(schedule: Schedule) -> List<Stretch> {
  claim result.size == 3 * flight_count - 2
  claim result[0].from == 0 and result[result.size - 1].to == schedule.finish()
  claim every stretch in result { stretch.from <= stretch.to }
  claim every i in 1..result.size { result[i - 1].to == result[i].from }

  var found: List<Stretch> = [Stretch { use: :idle, from: 0, to: schedule.times[0] }]
  for place in 1..flight_count {
    touchdown = schedule.times[place - 1]
    vacated = touchdown + shortest_gap
    wanted = max(vacated, schedule.traffic.ready(schedule.order.ids[place]))
    found.push(Stretch { use: :landing, from: touchdown, to: vacated })
    found.push(Stretch { use: :idle, from: vacated, to: wanted })
    found.push(Stretch { use: :wake, from: wanted, to: schedule.times[place] })
  }

  found
}

pub fn time_spent(schedule: Schedule, use: Use) -> Int {
  stretches(schedule).sum(stretch => if stretch.use == use { stretch.to - stretch.from } else { 0 })
}

// When the wake of the aircraft at `leader` is safe for the one at `follower`.
fn safe_behind(schedule: Schedule, leader: Place, follower: Place) -> Int {
  ids = schedule.order.ids
  schedule.times[leader] + schedule.traffic.gap(ids[leader], ids[follower])
}

// When the aircraft at this place is clear of every wake ahead of it.
fn calm_for(schedule: Schedule, place: Place) -> Int {
  require place > 0
  claim schedule.times[place - 1] + shortest_gap <= result <= schedule.times[place]

  var calm = safe_behind(schedule, place - 1, place)
  for leader in 0..place - 1 { calm = max(calm, safe_behind(schedule, leader, place)) }
  calm
}

// How long the aircraft at this place keeps others away. That's its gap to the next one, unless
// it's also what holds back one that's further behind. The last aircraft has no gap.
pub fn gap_behind(schedule: Schedule, place: Place) -> Int {
  var until = schedule.times[place]
  for follower in place + 1..flight_count {
    safe = safe_behind(schedule, place, follower)
    if follower == place + 1 or safe == calm_for(schedule, follower) { until = max(until, safe) }
  }

  until - schedule.times[place]
}
