test "every deal has eight different aircraft" {
  for deal in 1..=deal_count {
    expect Set.of(dealt_traffic(deal).flights.map(flight => flight.name)).size == 8
  }
}

expect Scenario.from_word(each("", "0", "-3", "10000", "noon")) is none
