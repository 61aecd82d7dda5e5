// What an address opens, and the address that reopens what's on the page.
import url

import ./custom { Custom }
import ./order { Limit, Order }
import ./scenario { Scenario }
import ./traffic { FlightId, flight_count }

pub const usual_limit = 1

pub type Link {
  pub readonly scenario: Scenario,
  pub readonly order: Order,
  pub readonly limit: Limit,
  pub readonly unknown: Unknown,
}
  claim is_truthful(@unknown, @scenario, @order, @limit)

// The values in an address that can't be used, which the page has to own up to.
pub data Unknown { traffic: Text? = none, order: Text? = none, limit: Text? = none }

// Whether each unknown value really is one, and its part is what the notice says.
pub spec fn is_truthful(unknown: Unknown, scenario: Scenario, order: Order, limit: Limit) -> Bool {
  if unknown.traffic is some(value) {
    if value.is_empty() or Scenario.from_word(value) is not none or scenario != :morning {
      return false
    }
  }

  if unknown.order is some(value) {
    if value.is_empty() or read_order(value) is not none or order != Order.first_come() {
      return false
    }
  }

  if unknown.limit is some(value) {
    if value.is_empty() or read_limit(value) is not none or limit != 1 { return false }
  }

  true
}

pub fn Link.to(
  scenario: Scenario,
  order: Order = Order.first_come(),
  limit: Limit = usual_limit,
  unknown: Unknown = Unknown {},
) -> Link {
  proved require is_truthful(unknown, scenario, order, limit)

  Link { scenario, order, limit, unknown }
}

spec fn is_name_of(value: Str, scenario: Scenario) -> Bool {
  match scenario {
    :morning => value.lower_ascii() == "morning"
    :club => value.lower_ascii() == "club"
    :night => value.lower_ascii() == "night"
    :dealt(deal) => value.to_int() == some(deal)
    :custom(custom) => Custom.from_word(value) == custom
  }
}

spec fn spells_order(value: Str, order: Order) -> Bool {
  value.size == 8 and every place, id in order.ids { value[place] == '1' + id }
}

spec fn spells_limit(value: Str, limit: Limit) -> Bool {
  value.size == 1 and value[0] == '0' + limit
}

// Takes the values of the three parts. One that's missing is empty.
pub fn Link.new(traffic: Str, order: Str, limit: Str) -> Link {
  // Nobody gets what they didn't ask for without being told.
  claim traffic.is_empty()
    or is_name_of(traffic, result.scenario)
    or result.unknown.traffic == traffic
  claim order.is_empty() or spells_order(order, result.order) or result.unknown.order == order
  claim limit.is_empty() or spells_limit(limit, result.limit) or result.unknown.limit == limit

  // A part that can be used is, whatever the others are.
  claim every named: Scenario {
    if is_name_of(traffic, named) { result.scenario == named and result.unknown.traffic is none }
  }

  claim every named: Order {
    if spells_order(order, named) { result.order == named and result.unknown.order is none }
  }

  claim every named: Limit {
    if spells_limit(limit, named) { result.limit == named and result.unknown.limit is none }
  }

  claim is_name_of(traffic, result.scenario) or result.scenario == :morning
  claim spells_order(order, result.order) or result.order == Order.first_come()
  claim spells_limit(limit, result.limit) or result.limit == 1
  claim if traffic.is_empty() { result.unknown.traffic is none }
  claim if order.is_empty() { result.unknown.order is none }
  claim if limit.is_empty() { result.unknown.limit is none }

  (scenario, ordered, limited) = (Scenario.from_word(traffic), read_order(order), read_limit(limit))
  Link {
    scenario: scenario else :morning,
    order: ordered else Order.first_come(),
    limit: limited else usual_limit,
    unknown: Unknown {
      traffic: to_own_up_to(traffic, scenario is none),
      order: to_own_up_to(order, ordered is none),
      limit: to_own_up_to(limit, limited is none),
    },
  }
}

fn to_own_up_to(value: Str, is_unknown: Bool) -> Text? {
  if is_unknown and not value.is_empty() { value } else { none }
}

// `query` is what follows the "?".
pub fn Link.from_query(query: Str) -> Link {
  params = url.parse_query(query)
  Link(value_of(params, "traffic"), value_of(params, "order"), value_of(params, "limit"))
}

fn value_of(params: [url.Param], key: Str) -> Text {
  params.first_where(param => param.name.lower_ascii() == key)?.value else ""
}

pub fn Link.query(self) -> Text {
  claim Link.from_query(result) == self

  traffic = @unknown.traffic else @scenario.word()
  order = @unknown.order else order_word(@order)
  limit = @unknown.limit else limit_word(@limit)
  prove Link(traffic, order, limit) == self
  query_of(traffic, order, limit)
}

fn query_of(traffic: Str, order: Str, limit: Str) -> Text {
  claim Link.from_query(result) == Link(traffic, order, limit)

  var query = ""
  url.add_param(edit query, "traffic", traffic)
  if not order.is_empty() { url.add_param(edit query, "order", order) }
  if not limit.is_empty() { url.add_param(edit query, "limit", limit) }
  prove value_of(url.parse_query(query), "traffic") == traffic
  prove value_of(url.parse_query(query), "order") == order
  prove value_of(url.parse_query(query), "limit") == limit
  query
}

// These two are empty for what a missing part means.
fn order_word(order: Order) -> Text {
  claim if order == Order.first_come() { result.is_empty() } else { spells_order(result, order) }

  if order == Order.first_come() { "" } else { Text.of(order.ids.map(id => Ascii('1' + id))) }
}

fn limit_word(limit: Limit) -> Text {
  claim if limit == 1 { result.is_empty() } else { spells_limit(result, limit) }

  if limit == usual_limit { "" } else { "{limit}" }
}

fn read_order(value: Str) -> Order? {
  claim every order: Order { (result == order) == spells_order(value, order) }
  claim never panics

  if value.size != flight_count { return none }
  var ids = List<FlightId>()
  for digit in value.bytes { ids.push(try FlightId.of(Int(digit) - '1')) }
  Order.from_ids(ids)
}

fn read_limit(value: Str) -> Limit? {
  [digit] = value.bytes else return none
  Limit.of(Int(digit) - '0')
}
