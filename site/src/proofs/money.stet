// Why an amount that's copied from the page reads back as the same cents.
part of money

// This follows `parse` a step at a time.
proof fn reads_as(typed: Str, dollars: [u8], cents: Cents) {
  spec fraction = zero_padded(cents % 100, 2)
  spec number = dollars + "." + fraction

  require (typed.bytes.strip_prefix("$") else typed.bytes) == number
  require dollars.size > 0 and every byte in dollars { byte.is_digit() or byte == ',' }
  require dollars.filter(byte => byte != ',') == signed_decimal(cents / 100)
  require dollars.parts(',').size == 1 or is_in_threes(dollars)

  claim parse(typed) == cents

  prove typed.trim() == typed
  prove number.trim() == number
  commas_are_dropped(dollars)
  prove dollars.replace(",", "") + "." + fraction == fixed_point_text(cents, 2)
}

spec fn is_in_threes(dollars: [u8]) -> Bool {
  groups = dollars.parts(',')
  1 <= groups[0].size <= 3 and every group in groups[1..] { group.size == 3 }
}

proof fn commas_are_sound(dollars: Int) {
  require 0 <= dollars <= max_cents / 100
  claim is_in_threes(decimal_with_commas(dollars))
}

proof fn commas_are_dropped(text: [u8]) {
  claim text.replace(",", "") == text.filter(byte => byte != ',')
}
