fn wanted(text: Str) -> Int? { Want.read(text)?.hundredths }

test wanted {
  "1"     => 100
  "5.4"   => 540
  "5.04"  => 504
  "10.00" => 1000
}

test "a wanted contrast that's malformed or out of range" {
  malformed = ["", ".", "5.", ".50", "5.370", "1e1", "5.-1", "5.1.", "5:1", " 5", "+5", "5,5"]
  for text in malformed { expect wanted(text) is none }
  for text in ["0", "0.99", "10.01", "11", "99999999999999999999999"] {
    expect wanted(text) is none
  }
}

test "a wanted contrast reads back as it's printed" (want: Want) {
  expect Want.read("{want}") == want
}
