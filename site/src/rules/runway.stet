// Where the runway's time goes, from the start until the last landing.
import ./order { Order }
import ./schedule { Schedule }
import ./traffic { Place, Traffic, flight_count }
import ./wake { shortest_gap }

pub type Use = landing | wake | idle

pub data Stretch { use: Use, from: Int, to: Int }

// What someone who watched the runway would say of one second, before the last landing. The claims
// in this file spell out a landing's 60 seconds, as the essay does, so that they'd fail at a slip
// in `shortest_gap`.
pub spec fn use_at(schedule: Schedule, second: Int) -> Use {
  if any time in schedule.times { time <= second < time + 60 } { return :landing }
  if any place in 1..flight_count { is_next_and_ready(schedule, place, second) } { return :wake }
  :idle
}

pub spec fn is_next_and_ready(schedule: Schedule, place: Int, second: Int) -> Bool {
  0 < place < flight_count
    and schedule.times[place - 1] <= second < schedule.times[place]
    and schedule.traffic.flights[schedule.order.ids[place]].ready <= second
}

// After each landing, the runway is busy for a minute, and then idle until the next aircraft could
// be there. Only what's left is lost to wake, since a wake costs nothing while nobody is waiting. A
// stretch may be empty, so every schedule has as many, and a drawing can slide from one to another.
pub fn stretches(schedule: Schedule) -> List<Stretch> {
  claim result.size == 3 * flight_count - 2
  claim result[0].from == 0 and result[result.size - 1].to == schedule.finish()
  claim every stretch in result { stretch.from <= stretch.to }

  // Seven landings take their minute before the eighth touches down.
  claim result.sum(stretch => if stretch.use == :landing { stretch.to - stretch.from } else { 0 })
    == 7 * 60
  claim every i in 1..result.size { result[i - 1].to == result[i].from }
  claim every stretch in result {
    every second in stretch.from..stretch.to { use_at(schedule, second) == stretch.use }
  }

  claim never panics

  var found: List<Stretch> = [Stretch { use: :idle, from: 0, to: schedule.times[0] }]
  for place in 1..flight_count {
    touchdown = schedule.times[place - 1]
    vacated = touchdown + shortest_gap
    wanted = max(vacated, schedule.traffic.ready(schedule.order.ids[place]))
    found.push(Stretch { use: :landing, from: touchdown, to: vacated })
    found.push(Stretch { use: :idle, from: vacated, to: wanted })
    found.push(Stretch { use: :wake, from: wanted, to: schedule.times[place] })
  }

  found
}

pub fn time_spent(schedule: Schedule, use: Use) -> Int {
  claim result == seconds_of(schedule, use, schedule.finish())
  claim never panics

  proof stretches_add_up(schedule, use, stretches(schedule))
  stretches(schedule).sum(stretch => if stretch.use == use { stretch.to - stretch.from } else { 0 })
}

// Apart from a minute for each of the 7 earlier landings, which is the essay's 7:00, the two
// figures for wasted runway leave nothing out.
pub proof fn the_figures_add_up(schedule: Schedule) {
  claim schedule.finish() == 7 * 60 + time_spent(schedule, :wake) + time_spent(schedule, :idle)

  stretches_add_up(schedule, :landing, stretches(schedule))
  each_second_has_one_use(schedule, schedule.finish())
}

proof fn each_second_has_one_use(schedule: Schedule, end: Int) {
  require end >= 0
  claim end
    == seconds_of(schedule, :landing, end)
      + seconds_of(schedule, :wake, end)
      + seconds_of(schedule, :idle, end)

  if end > 0 { each_second_has_one_use(schedule, end - 1) }
}

// How many of the seconds before `end` have this use.
pub spec fn seconds_of(schedule: Schedule, use: Use, end: Int) -> Int {
  range_list(0, end).count(second => use_at(schedule, second) == use)
}

proof fn stretches_add_up(schedule: Schedule, use: Use, parts: [Stretch]) {
  require parts.size > 0 and parts[0].from == 0
  require every part in parts { part.from <= part.to }
  require every i in 1..parts.size { parts[i - 1].to == parts[i].from }
  require every part in parts {
    every second in part.from..part.to { use_at(schedule, second) == part.use }
  }

  spec end = parts[parts.size - 1].to
  claim end >= 0
  claim parts.sum(part => if part.use == use { part.to - part.from } else { 0 })
    == seconds_of(schedule, use, end)

  if parts.size > 1 { stretches_add_up(schedule, use, parts[..parts.size - 1]) }
  last = parts[parts.size - 1]
  seconds_add_up(schedule, use, last, last.to)
}

proof fn seconds_add_up(schedule: Schedule, use: Use, part: Stretch, end: Int) {
  require 0 <= part.from <= end
  require every second in part.from..end { use_at(schedule, second) == part.use }
  claim seconds_of(schedule, use, end) - seconds_of(schedule, use, part.from)
    == if part.use == use { end - part.from } else { 0 }

  if end > part.from { seconds_add_up(schedule, use, part, end - 1) }
}

// When the wake of the aircraft at `leader` is safe for the one at `follower`.
fn safe_behind(schedule: Schedule, leader: Place, follower: Place) -> Int {
  ids = schedule.order.ids
  schedule.times[leader] + schedule.traffic.gap(ids[leader], ids[follower])
}

// When the aircraft at this place is clear of every wake ahead of it.
fn calm_for(schedule: Schedule, place: Place) -> Int {
  require place > 0
  claim schedule.times[place - 1] + shortest_gap <= result <= schedule.times[place]
  claim every leader in 0..place { safe_behind(schedule, leader, place) <= result }
  claim any leader in 0..place { safe_behind(schedule, leader, place) == result }

  var calm = safe_behind(schedule, place - 1, place)
  for leader in 0..place - 1 { calm = max(calm, safe_behind(schedule, leader, place)) }
  calm
}

// The table's gap between the aircraft at two places.
pub spec fn gap_between(schedule: Schedule, leader: Place, follower: Place) -> Int {
  schedule.traffic.gap(schedule.order.ids[leader], schedule.order.ids[follower])
}

// Whether `leader` is just ahead of `follower`, or leaves the last wake to clear for it.
pub spec fn keeps_away(schedule: Schedule, leader: Place, follower: Place) -> Bool {
  follower == leader + 1 or every other in 0..follower {
    schedule.times[other] + gap_between(schedule, other, follower)
      <= schedule.times[leader] + gap_between(schedule, leader, follower)
  }
}

// How long the aircraft at this place keeps others away. That's its gap to the next one, unless
// it's also what holds back one that's further behind. The last aircraft has no gap.
pub fn gap_behind(schedule: Schedule, place: Place) -> Int {
  claim every follower in place + 1..flight_count {
    if keeps_away(schedule, place, follower) { result >= gap_between(schedule, place, follower) }
  }

  claim if place == flight_count - 1 {
    result == 0
  } else {
    any follower in place + 1..flight_count {
      keeps_away(schedule, place, follower) and result == gap_between(schedule, place, follower)
    }
  }

  // No wake is drawn past the last landing, where it would look like time that's been lost.
  claim schedule.times[place] + result <= schedule.finish()
  claim never panics

  var until = schedule.times[place]
  for follower in place + 1..flight_count {
    safe = safe_behind(schedule, place, follower)
    if follower == place + 1 or safe == calm_for(schedule, follower) { until = max(until, safe) }
  }

  until - schedule.times[place]
}

// Wake is never blamed for a second in which the next aircraft was free to land, and the runway is
// never called idle while that aircraft is waiting.
pub proof fn the_blame_is_fair(traffic: Traffic, order: Order, next: Place, second: Int) {
  spec schedule = Schedule(traffic, order)
  spec is_next = second < schedule.times[next]
    and every place in 0..next { schedule.times[place] <= second }
  claim if is_next and use_at(schedule, second) == :wake {
    traffic.ready(order.ids[next]) <= second and any leader in 0..next {
      second < schedule.times[leader] + traffic.gap(order.ids[leader], order.ids[next])
    }
  }

  claim if is_next and use_at(schedule, second) == :idle { second < traffic.ready(order.ids[next]) }
}

// Whenever the runway is amber, the reader can find the wake that's to blame on the timeline.
pub proof fn lost_time_is_under_a_wake(traffic: Traffic, order: Order, second: Int) {
  spec schedule = Schedule(traffic, order)
  claim if use_at(schedule, second) == :wake {
    any place in 0..flight_count {
      schedule.times[place] + 60 <= second < schedule.times[place] + gap_behind(schedule, place)
    }
  }
}
