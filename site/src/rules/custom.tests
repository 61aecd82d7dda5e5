import ./helpers { airline_word }

// The word that the page would write for this one.
fn rewritten(word: Str) -> Text? { Custom.from_word(word)?.word() }

expect rewritten(airline_word) == airline_word

test "a word's flights are sorted by ready time, and a tie goes to the first" {
  expect rewritten("h.l.1200-Z.s.30-A.h.30-d.m.0-M.L.30-f.M.007-g.H.1199-c.S.0")
    == "d.M.0-c.S.0-f.M.7-Z.S.30-A.H.30-M.L.30-g.H.1199-h.L.1200"
}

// The last flight, as it's written after being read in place of N8.
fn last_flight(word: Str) -> Text {
  whole = rewritten(airline_word.replace("N8.L.245", word)) else return "refused"
  whole.cut_last('-').1 else panic("there's only one flight")
}

test last_flight {
  "aBc1234.s.1200"    => "aBc1234.S.1200"
  " 8 .L. 245 "       => "8.L.245"
  "N8.L.1201"         => "refused"
  "N8.L.65781"        => "refused"
  "N8.L.+245"         => "refused"
  "N8.L.4:05"         => "refused"
  "N8.L."             => "refused"
  "N8.X.245"          => "refused"
  "N8.Light.245"      => "refused"
  "N8.245"            => "refused"
  "N8.L.245.0"        => "refused"
  ".L.245"            => "refused"
  "Albatros.L.245"    => "refused"
  "N 8.L.245"         => "refused"
  "Né.L.245"          => "refused"
  "uae7.L.245"        => "refused"
  "N8.L.245-"         => "refused"
  "N8.L.245-N9.L.250" => "refused"
}

expect Custom.from_word(airline_word.replace("-N8.L.245", "")) is none
