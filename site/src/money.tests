test "amounts are written with commas, and a sign before the dollar" {
  expect exact(125_000) == "$1,250.00"
  expect exact(-5) == "−$0.05"
  expect exact(-123_456_789) == "−$1,234,567.89"
  expect short(100_000) == "$1,000"
  expect short(8950) == "$89.50"
}

test "amounts are read as people type them" {
  expect parse("89") == 8900
  expect parse("89.") == 8900
  expect parse(".5") == 50
  expect parse(" $ 1,250.01 ") == 125_001
  expect parse("9,999,999.99") == max_cents
}

test "what isn't plainly an amount is refused" {
  typed =
    each("", "$", ".", "-5", "+5", "1e3", "89,50", ",500", "1.234", "1.2.3", "ten", "10000000")
  expect parse(typed) is none
}

test "an amount reads back as it was written" (cents: Cents) {
  expect parse(exact(cents)) == cents
  expect parse(short(cents)) == cents
  expect parse(short(cents).replace("$", "")) == cents  // A field shows it like this.
}

test "division rounds to the nearest, on both sides of zero" {
  expect [14, 15, -14, -15, -16].map(n => divide_rounded(n, 10)) == [1, 2, -1, -1, -2]
}
