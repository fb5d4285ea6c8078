// Money is counted in whole cents, so that a limit can be exact.

// No household comes near these bounds. They keep the sums far from overflowing, and leave room to
// type a quote above any limit that the prices can lead to.
pub const max_price = 9_999_999
pub const max_cents = 999_999_999

// The price of a machine, a part or a visit.
pub type Price = Int where 0 <= it <= max_price
pub type Cents = Int where 0 <= it <= max_cents

type Usd = Decimal(2)

// Divides to the nearest whole number. A half goes up.
pub fn divide_rounded(amount: Int, divisor: Int) -> Int {
  require divisor > 0
  claim -divisor <= 2 * (amount - result * divisor) < divisor

  remainder = amount.floor_mod(divisor)
  amount.floor_div(divisor) + if remainder >= divisor - remainder { 1 } else { 0 }
}

// Writes an amount to the cent, as in "$1,250.00".
pub fn exact(cents: Int) -> Text {
  sign = if cents < 0 { "−" } else { "" }
  "{sign}${Usd.units(cents.abs()).text().with_commas()}"
}

// Writes an amount without its cents if it has none, as in "$1,250".
pub fn short(cents: Int) -> Text { exact(cents).replace(".00", "") }

// Reads an amount as people type it, such as "89", "89.5" or "$1,250.00".
pub fn parse(typed: Str) -> Cents? {
  trimmed = typed.trim()
  (dollars, fraction) = (trimmed.strip_prefix("$") else trimmed).trim().cut('.')
  if not has_sound_commas(dollars) { return none }

  number = "{dollars.replace(",", "")}.{fraction else ""}"
  if not number.bytes.all(byte => byte.is_digit() or byte == '.') { return none }
  Cents.of((try Usd.read(number)).units)
}

// A comma may only separate thousands. Otherwise "89,50" would be taken for $8,950.
fn has_sound_commas(dollars: Str) -> Bool {
  groups = dollars.split(',').list()
  groups.size <= 1 or (1 <= groups[0].size <= 3 and groups[1..].all(group => group.size == 3))
}
