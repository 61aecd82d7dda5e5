import codec
import sha256

test "every deal has eight different aircraft" {
  for deal in 1..=deal_count {
    expect Set.of(dealt_traffic(deal).flights.map(flight => flight.name)).size == 8
  }
}

expect Scenario.from_word(each("", "0", "-3", "10000", "noon")) is none

// The flights that `?traffic=word` opens.
fn opened_by(word: Str) -> Text {
  scenario = Scenario.from_word(word) else return "nothing"
  scenario.traffic().flights.map(it => "{it.name} {it.weight.name} {it.ready}").join(", ")
}

// These links may be printed on handouts, so the next two tests record what they've always opened.
// If one fails, put the traffic back and leave the test alone. New traffic needs a new word.
test opened_by {
  "morning" => "Condor super 0, Wren light 10, Finch light 30, Heron heavy 80, Pipit light 100, Gull medium 120, Stork heavy 170, Raven medium 200"
  "club"    => "Condor super 0, Wren light 30, Gull medium 50, Finch light 80, Pipit light 120, Raven medium 180, Heron heavy 200, Robin light 240"
  "night"   => "Owl medium 0, Heron heavy 90, Wren light 240, Condor super 330, Raven medium 480, Robin light 600, Stork heavy 690, Finch light 880"
  "1"       => "Stork heavy 0, Owl medium 60, Heron heavy 100, Finch light 160, Swan heavy 220, Robin light 280, Raven medium 330, Wren light 370"
  "77"      => "Raven medium 0, Robin light 40, Heron heavy 70, Pelican super 130, Pipit light 140, Owl medium 160, Wren light 170, Condor super 210"
  "9999"    => "Heron heavy 0, Robin light 30, Owl medium 40, Pipit light 60, Stork heavy 80, Raven medium 110, Gull medium 120, Wren light 150"
}

test "every numbered link still opens the same flights" {
  var hash = sha256.Sha256()
  for number in 1..=9999 { hash.add("{opened_by("{number}")}\n") }
  expect codec.hex(hash.digest())
    == "00bc1f1cc70b9e223c610b32ce2db4cef58dc7b58560933b59697a8cbeed5658"
}
