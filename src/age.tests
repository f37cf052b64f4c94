test "an age is read in years, months or both" {
  expect read(each("2.5", "2.5y", "30m", "2y 6m", "2y6m", "2 Years 6 months")) == 30
  expect read("3") == 36 and read("0") == 0 and read("1 month") == 1 and read("1000") == 12_000
}

test "a fraction of a year goes to the nearest month" {
  expect read("1.2") == 14 and read("0.3") == 4
}

test "what isn't an age is refused" {
  expect read(each("", "old", "-1", "y", "m", "2y 6", "6m 2y", "1.5m", "1000y 1m")) is none
}

test "a year of purchase isn't taken for an age" { expect read("2019") is none }

test "what's shown reads back the same" (age: Months) { expect read(show(age)) == age }
