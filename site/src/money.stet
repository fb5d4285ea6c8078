// Money is counted in whole cents, so that a limit can be exact.

part proofs/money

// No household comes near these bounds. They keep the sums far from overflowing, and leave room to
// type a quote above any limit that the prices can lead to.
pub const max_price = 9_999_999
pub const max_cents = 999_999_999

// The price of a machine, a part or a visit.
pub type Price = Int where 0 <= it <= max_price
pub type Cents = Int where 0 <= it <= max_cents

// A part, a fee, a bill and the stay together, which can be below zero. The bounds show that no sum
// can overflow.
pub type Total = Int where -max_cents <= it <= max_cents

type Usd = Decimal(2)

// Divides to the nearest whole number. A half goes up.
pub fn divide_rounded(amount: Int, divisor: Int) -> Int {
  require divisor > 0
  claim -divisor <= 2 * (amount - result * divisor) < divisor

  remainder = amount.floor_mod(divisor)
  amount.floor_div(divisor) + if remainder >= divisor - remainder { 1 } else { 0 }
}

pub spec fn written(cents: Int) -> [u8] {
  decimal_with_commas(cents / 100) + "." + zero_padded(cents % 100, 2)
}

// The ways to copy an amount from the page: with its dollar sign or without, and so with its
// commas.
pub spec fn is_copy_of(typed: [u8], cents: Int) -> Bool {
  number = typed.strip_prefix("$") else typed
  number == written(cents) or number == fixed_point_text(cents, 2)
}

// Writes an amount to the cent, as in "$1,250.00".
pub fn exact(cents: Int) -> Text {
  claim never panics
  claim terminates
  claim if cents >= 0 { result == "$" + written(cents) } else { result == "−$" + written(-cents) }

  sign = if cents < 0 { "−" } else { "" }
  "{sign}${(cents / 100).abs().with_commas()}.{(cents % 100).abs().zero_pad(2)}"
}

// Writes an amount without its cents if it has none, as in "$1,250".
pub fn short(cents: Int) -> Text { exact(cents).replace(".00", "") }

// Reads an amount as people type it, such as "89", "89.5" or "$1,250.00".
pub fn parse(typed: Str) -> Cents? {
  claim never panics
  claim terminates

  trimmed = typed.trim()
  (dollars, fraction) = (trimmed.strip_prefix("$") else trimmed).trim().cut('.')
  if not has_sound_commas(dollars) { return none }

  // Usd.read ignores zeros after the cents, and so would take "1.400" for $1.40.
  if fraction is some(cents) and cents.size > 2 { return none }

  number = "{dollars.replace(",", "")}.{fraction else ""}"
  if not number.bytes.all(byte => byte.is_digit() or byte == '.') { return none }
  Cents.of((try Usd.read(number)).units)
}

// A comma may only separate thousands. Otherwise "89,50" would be taken for $8,950.
fn has_sound_commas(dollars: Str) -> Bool {
  groups = dollars.split(',').list()
  groups.size <= 1 or (1 <= groups[0].size <= 3 and groups[1..].all(group => group.size == 3))
}

pub proof fn an_amount_reads_back(typed: Str, cents: Cents) {
  require is_copy_of(typed, cents)
  claim parse(typed) == cents

  if (typed.bytes.strip_prefix("$") else typed.bytes) == written(cents) {
    commas_are_sound(cents / 100)
    decimal_without_commas(cents / 100)
    reads_as(typed, decimal_with_commas(cents / 100), cents)
  } else {
    reads_as(typed, signed_decimal(cents / 100), cents)
  }
}
