import random

import ./helpers { airline_word, order_of }

// What the page writes once it has read a query, and which parts of it were unknown.
fn reading(query: Str) -> Text {
  link = Link.from_query(query)
  var found = link.query()
  for (part, value) in [
    ("traffic", link.unknown.traffic),
    ("order", link.unknown.order),
    ("limit", link.unknown.limit),
  ] {
    if value is not none { found.add(", bad {part}") }
  }

  found
}

test reading {
  ""                                      => "traffic=morning"
  "traffic=&order=&limit"                 => "traffic=morning"
  "traffic=club&order=12345678&limit=1"   => "traffic=club"
  "LIMIT=0&Order=21345678&tRaFfIc=NIGHT"  => "traffic=night&order=21345678&limit=0"
  "utm=1&%74raffic=%2B077&limit=7&x"      => "traffic=77&limit=7"
  "Traffic=club&traffic=night"            => "traffic=club"
  "limit=&limit=3&order=1&order=21345678" => "traffic=morning&order=1, bad order"
  "traffic=77.&order=21345678&limit=3"    => "traffic=77.&order=21345678&limit=3, bad traffic"
  "Traffic=club&order=11345678&limit=9"   => "traffic=club&order=11345678&limit=9, bad order, bad limit"
  "traffic=a%26limit%3D3%23+b"            => "traffic=a%26limit%3D3%23+b, bad traffic"
}

test "an order is the digits 1 to 8, once each" {
  expect Link("", "23145678", "").order.ids == [1, 2, 0, 3, 4, 5, 6, 7]
  for value in ["1234", "123456781", "01234567", "12345679", "12345677", " 12345678", "1234567８"] {
    expect Link("", value, "") == Link.to(:morning, unknown: Unknown { order: value })
  }
}

test "a limit is one digit, 0 to 7" {
  for limit in 0..8 {
    expect Link("", "", "{limit}") == Link.to(:morning, limit: limit)
  }

  for value in ["8", "9", "-1", "+2", "02", "2 ", "2.0", "/", "two"] {
    expect Link("", "", value) == Link.to(:morning, unknown: Unknown { limit: value })
  }
}

test "any traffic, order and limit are reopened by their query" (seed: u32, limit: Limit) {
  var rng = random.new(seed), ids = Order.first_come().ids
  rng.shuffle(edit ids)
  for word in ["morning", "club", "night", "{1 + rng.below(9999)}", airline_word] {
    scenario = Scenario.from_word(word) else panic("no such traffic")
    link = Link.to(scenario, order: order_of(ids), limit: limit)
    expect Link.from_query(link.query()) == link
  }
}

test "so are values that can't be used" (traffic: Text, order: Text, limit: Text) {
  link = Link(traffic, order, limit)
  expect Link.from_query(link.query()) == link
}
