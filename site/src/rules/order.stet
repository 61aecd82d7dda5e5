// The order in which the flights land, and how far that has moved each of them.
import ./traffic { FlightId, Place, flight_count }

// The most places that any flight may move, in either direction.
pub type Limit = Int where 0 <= it < flight_count

pub type Order { pub readonly ids: List<FlightId> }
  claim @ids.size == flight_count
  claim @ids.all_distinct(id => id)

pub proof fn lands_each_flight_once(order: Order, id: FlightId) {
  claim order.ids.count_of(id) == 1

  pigeonhole_in_range(order.ids, each_id => each_id, 0, flight_count)
}

pub fn Order.first_come() -> Order {
  claim every place, id in result.ids { id == place }

  Order { ids: [0, 1, 2, 3, 4, 5, 6, 7] }
}

// Returns none unless `ids` has every flight exactly once.
pub fn Order.from_ids(ids: [FlightId]) -> Order? {
  claim (result is not none) == (ids.size == flight_count and ids.all_distinct(id => id))
  claim if result is some(order) { order.ids == ids }

  if ids.size != flight_count { return none }
  for place, id in ids {
    if ids[..place].has(id) { return none }
  }

  Order { ids }
}

pub fn Order.place_of(self, id: FlightId) -> Place {
  claim @ids[result] == id
  claim never panics

  proof lands_each_flight_once(self, id)
  @ids.find(id) else panic("an order has every flight")
}

// Takes a flight out and puts it back at `place`.
pub fn Order.moved(self, id: FlightId, place: Place) -> Order {
  claim result.ids[place] == id
  claim result.ids.without(place) == @ids.without(@place_of(id))
  claim never panics

  var ids = @ids
  _ = ids.remove(@place_of(id))
  ids.insert(place, id)
  Order { ids }
}

pub fn may_take(id: FlightId, place: Int, limit: Limit) -> Bool {
  id - limit <= place <= id + limit
}

// How many orders each limit allows.
pub const allowed_counts: List<Int> =
  List.filled_by(flight_count, limit => count_endings([], limit))

fn count_endings(start: [FlightId], limit: Limit) -> Int {
  decreases flight_count - start.size

  if start.size >= flight_count { return 1 }
  var count = 0
  for id in 0..flight_count {
    if may_take(id, start.size, limit) and not start.has(id) {
      count += count_endings(start + [id], limit)
    }
  }

  count
}

pub fn Order.is_within(self, limit: Limit) -> Bool {
  claim result == every place, id in @ids { (place - id).abs() <= limit }

  for place, id in @ids {
    if not may_take(id, place, limit) { return false }
  }

  true
}
