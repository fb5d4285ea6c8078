test "amounts are written with commas, and a sign before the dollar" {
  expect exact(125_000) == "$1,250.00"
  expect exact(-5) == "−$0.05"
  expect exact(-123_456_789) == "−$1,234,567.89"
  expect short(100_000) == "$1,000"
  expect short(8950) == "$89.50"
}

test "amounts are read as people type them" {
  expect parse("89") == 8900
  expect parse("89.") == 8900
  expect parse(".5") == 50
  expect parse(" $ 1,250.01 ") == 125_001
  expect parse("9,999,999.99") == max_cents
}

test "what isn't plainly an amount is refused" {
  typed =
    each("", "$", ".", "-5", "+5", "1e3", "89,50", ",500", "1.234", "1.2.3", "ten", "10000000")
  expect parse(typed) is none
}

// What a person means, whether she writes 1,400.50 or 1.400,50. A mark begins the cents if at most
// two digits follow it, and any other mark separates thousands.
fn meant(typed: Str) -> Int? {
  marked = typed.replace(",", ".")
  (before, after) = marked.cut_last('.')
  digits = match after {
    some(cents) if cents.size <= 2 => "{before}{cents}{"0".repeat(2 - cents.size)}"
    else => "{marked}00"
  }

  digits.replace(".", "").to_int()
}

test "a text is read as what was meant, or not at all, whichever marks it has" {
  var texts: List<Text> = [""]
  for _ in 0..7 {
    texts = texts.flat_map(text => ["0", "4", ".", ","].map(next => "{text}{next}"))
    for typed in texts {
      if parse(typed) is some(cents) { expect meant(typed) == cents }
    }
  }
}

test "an amount reads back as it was written" (cents: Cents) {
  expect parse(exact(cents)) == cents
  expect parse(short(cents)) == cents
  expect parse(short(cents).replace("$", "")) == cents  // A field shows it like this.
}

test "division rounds to the nearest, on both sides of zero" {
  expect [14, 15, -14, -15, -16].map(n => divide_rounded(n, 10)) == [1, 2, -1, -1, -2]
}
