// What an address opens, and the address that reopens what's on the page.
import url

import ./custom { Custom }
import ./order { Limit, Order }
import ./scenario { Scenario }
import ./traffic { FlightId }

pub const usual_limit = 1

pub data Link {
  scenario: Scenario,
  order: Order = Order.first_come(),
  limit: Limit = usual_limit,
  unknown: Unknown = Unknown {},
}

// The values in an address that can't be used, which the page has to own up to.
pub data Unknown { traffic: Text? = none, order: Text? = none, limit: Text? = none }

// Whether each unknown value really is one, and its part is what the notice says.
pub spec fn is_truthful(link: Link) -> Bool {
  (if link.unknown.traffic is some(value) {
    not value.is_empty() and Scenario.from_word(value) is none and link.scenario == :morning
  })
    and (if link.unknown.order is some(value) {
      not value.is_empty() and read_order(value) is none and link.order == Order.first_come()
    })
    and (if link.unknown.limit is some(value) {
      not value.is_empty() and read_limit(value) is none and link.limit == 1
    })
}

spec fn is_name_of(value: Str, scenario: Scenario) -> Bool {
  match scenario {
    :morning => value.lower_ascii() == "morning"
    :club => value.lower_ascii() == "club"
    :night => value.lower_ascii() == "night"
    :dealt(deal) => value.to_int() == some(deal)
    :custom(custom) => Custom.from_word(value) == custom
  }
}

spec fn spells_order(value: Str, order: Order) -> Bool {
  value.size == 8 and every place, id in order.ids { value[place] == '1' + id }
}

spec fn spells_limit(value: Str, limit: Limit) -> Bool {
  value.size == 1 and value[0] == '0' + limit
}

// Takes the values of the three parts. One that's missing is empty.
pub fn Link.new(traffic: Str, order: Str, limit: Str) -> Link {
  // Nobody gets what they didn't ask for without being told.
  claim traffic.is_empty()
    or is_name_of(traffic, result.scenario)
    or result.unknown.traffic == traffic
  claim order.is_empty() or spells_order(order, result.order) or result.unknown.order == order
  claim limit.is_empty() or spells_limit(limit, result.limit) or result.unknown.limit == limit

  // A part that can be used is, whatever the others are.
  claim every named: Scenario {
    if is_name_of(traffic, named) { result.scenario == named and result.unknown.traffic is none }
  }

  claim every named: Order {
    if spells_order(order, named) { result.order == named and result.unknown.order is none }
  }

  claim every named: Limit {
    if spells_limit(limit, named) { result.limit == named and result.unknown.limit is none }
  }

  claim is_name_of(traffic, result.scenario) or result.scenario == :morning
  claim spells_order(order, result.order) or result.order == Order.first_come()
  claim spells_limit(limit, result.limit) or result.limit == 1
  claim if traffic.is_empty() { result.unknown.traffic is none }
  claim if order.is_empty() { result.unknown.order is none }
  claim if limit.is_empty() { result.unknown.limit is none }
  claim is_truthful(result)

  var link = Link { scenario: :morning }
  if Scenario.from_word(traffic) is some(named) {
    link.scenario = named
  } else if not traffic.is_empty() {
    link.unknown.traffic = traffic
  }

  if read_order(order) is some(named) {
    link.order = named
  } else if not order.is_empty() {
    link.unknown.order = order
  }

  if read_limit(limit) is some(named) {
    link.limit = named
  } else if not limit.is_empty() {
    link.unknown.limit = limit
  }

  link
}

// `query` is what follows the "?".
pub fn Link.from_query(query: Str) -> Link {
  claim is_truthful(result)

  params = url.parse_query(query)
  Link(value_of(params, "traffic"), value_of(params, "order"), value_of(params, "limit"))
}

fn value_of(params: [url.Param], key: Str) -> Text {
  params.first_where(param => param.name.lower_ascii() == key)?.value else ""
}

pub fn Link.query(self) -> Text {
  claim if is_truthful(self) { Link.from_query(result) == self }

  var query = ""
  url.add_param(edit query, "traffic", @unknown.traffic else @scenario.word())
  order = @unknown.order else order_word(@order)
  if not order.is_empty() { url.add_param(edit query, "order", order) }
  limit = @unknown.limit else limit_word(@limit)
  if not limit.is_empty() { url.add_param(edit query, "limit", limit) }
  query
}

// These two are empty for what a missing part means.
fn order_word(order: Order) -> Text {
  if order == Order.first_come() { "" } else { Text.of(order.ids.map(id => Ascii('1' + id))) }
}

fn limit_word(limit: Limit) -> Text {
  if limit == usual_limit { "" } else { "{limit}" }
}

fn read_order(value: Str) -> Order? {
  var ids = List<FlightId>()
  for digit in value.bytes { ids.push(try FlightId.of(Int(digit) - '1')) }
  Order.from_ids(ids)
}

fn read_limit(value: Str) -> Limit? {
  [digit] = value.bytes else return none
  Limit.of(Int(digit) - '0')
}
