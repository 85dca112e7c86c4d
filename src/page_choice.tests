// Returns those of the first nine places that a list chooses, or "refused".
fn places(text: Str) -> Text {
  choice = PageChoice { ranges: parse_ranges(text) else return "refused" }
  page = Page { counts: [0; 10], previous_page: -1 }
  var chosen = ""
  for number in 1..=9 {
    if choice.includes(number, page) { chosen.add_int(number) }
  }

  chosen
}

test places {
  "2"            => "2"
  "2,5-7"        => "2567"
  "8-,2,5-7,6,2" => "256789"
  "3-3"          => "3"
  "007"          => "7"
  "8-2147483647" => "89"
  "2147483647-"  => ""
  "none"         => ""
}

test "a malformed list of pages is refused" {
  for text in ["", ",", "1,", ",1", "1,,2", "0", "0-", "0-2", "3-2", "1-0", "-", "-3", "1--2"] {
    expect places(text) == "refused"
  }

  for text in ["1-2-", "2147483648", "1-2147483648", "+1", "1, 2", "1.0", "none,1", "None", "*"] {
    expect places(text) == "refused"
  }
}

const numbered = Page { counts: [3, 7, -1, 0, 0, 0, 0, 0, 0, -2_147_483_648], previous_page: -1 }

// Returns none if the pattern is refused.
fn matches_numbered(text: Str) -> Bool? {
  PageChoice { counts: try parse_counts(text) }.includes(1, numbered)
}

test matches_numbered {
  "3"                              => true
  "*"                              => true
  "3.*.-1"                         => true
  "3.7.-1.0.0.0.0.0.0.-2147483648" => true
  "7"                              => false
  "3.*.1"                          => false
  "*.*.*.*.*.*.*.*.*.2147483647"   => false
}

test "a malformed pattern of counts is refused" {
  for text in ["", ".", "3.", ".3", "3..1", "**", "3*", "-*", "-", "+3", "3,7", " 3", "none"] {
    expect parse_counts(text) is none
  }

  expect parse_counts(each("2147483648", "-2147483649", "*.*.*.*.*.*.*.*.*.*.*")) is none
}

test "a page has to pass both options" {
  (number, count) = (each(1, 2), each(3, 4))
  choice = PageChoice { ranges: parse_ranges("2"), counts: parse_counts("{count}") }
  expect choice.includes(number, numbered) == (number == 2 and count == 3)
}
