test "an amount is read as people write it" {
  expect read_amount(each("1200.5", "1,200.50", "$1,200.5", "£ 1200.50", "€1200.50")) == 1200.50
  expect read_amount(".99") == 0.99 and read_amount("0") == 0 and read_amount("7.") == 7
  expect read_amount("999,999,999.99") == 999_999_999.99
}

test "an amount that could be misread is refused" {
  expect read_amount(each("12,50", "1.200,50", "1.200", "0,500", ",500", "1,2345", "1 200")) is none
}

test "what isn't an amount is refused" {
  expect read_amount(each("", ".", "$", "-5", "+5", "1e3", "ten", "1.2.3", "1.é")) is none
  expect read_amount(each("1000000000", "99999999999999999999999")) is none
}

test "a percentage is from 0 to 100" {
  expect read_percent("12.5%") == 12.5 and read_percent("100") == 100 and read_percent("0 %") == 0
  expect read_percent(each("100.01", "-1", "%", "1.234")) is none
}

expect show(0) == "0.00" and show(5) == "0.05" and show(123_456_789) == "1,234,567.89"
expect plain(123_456) == "1234.56" and plain(-5) == "-0.05"
expect show(100_000_000_000_000_000_000) == "1,000,000,000,000,000,000.00"
expect show_percent(12.5) == "12.5%" and show_percent(100) == "100%" and show_percent(0) == "0%"

test "what's shown reads back the same" (amount: Amount, percent: Percent) {
  expect read_amount(show_amount(amount)) == amount
  expect read_percent(show_percent(percent)) == percent
}
