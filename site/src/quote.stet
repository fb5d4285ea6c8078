// The decision once the technician has been paid and has named a price.
import ./money { Cents, Price }

// A cost in cents over the whole stay. It's below zero if the machine is worth more at the end
// than was spent on it.
pub type Cost = Int where -100_000_000 <= it <= 100_000_000

// What the stay costs with the old machine working again, and with a new one bought today.
pub data Futures { keep: Cost, replace: Cost }

pub data Fee { amount: Price, is_credited: Bool }

pub type Choice = repair | replace

// What's left to pay of a quote. A credit larger than the quote isn't refunded.
pub fn Fee.left_to_pay(self, quote: Cents) -> Cents {
  claim if not @is_credited { result == quote }
  claim if @is_credited { @amount + result == max(@amount, quote) }

  if @is_credited { max(quote - @amount, 0) } else { quote }
}

// What a choice costs from here on. The fee is gone either way, so it's in neither.
pub fn cost_of(choice: Choice, quote: Cents, fee: Fee, futures: Futures) -> Int {
  spec credit = if fee.is_credited { min(fee.amount, quote) } else { 0 }
  claim if choice == :repair { result + credit == quote + futures.keep }
  claim if choice == :replace { result == futures.replace }

  match choice {
    :repair => fee.left_to_pay(quote) + futures.keep
    :replace => futures.replace
  }
}

// A tie goes to the repair, which keeps a machine off the scrap heap.
pub fn judge(quote: Cents, fee: Fee, futures: Futures) -> Choice {
  claim never panics
  claim terminates
  claim every other: Choice {
    cost_of(result, quote, fee, futures) <= cost_of(other, quote, fee, futures)
  }

  if cost_of(:repair, quote, fee, futures) <= futures.replace { :repair } else { :replace }
}

// The highest quote to accept, or none if even a free repair would cost more in the end.
pub fn limit(fee: Fee, futures: Futures) -> Cents? {
  claim never panics
  claim terminates
  claim match result {
    some(highest) => every quote: Cents {
      (judge(quote, fee, futures) == :repair) == (quote <= highest)
    }
    none => every quote: Cents { judge(quote, fee, futures) == :replace }
  }

  // One cent more is still a quote that can be given.
  claim if result is some(highest) { highest < money.max_cents }

  saving = futures.replace - futures.keep
  if saving < 0 { return none }
  if fee.is_credited { saving + fee.amount } else { saving }
}

// A fee that isn't credited leaves the advice and the limit just as a free visit would.
pub proof fn a_paid_fee_is_sunk(quote: Cents, amount: Price, futures: Futures) {
  spec paid = Fee { amount, is_credited: false }
  spec free = Fee { amount: 0, is_credited: false }
  claim judge(quote, paid, futures) == judge(quote, free, futures)
  claim limit(paid, futures) == limit(free, futures)
}

// A fee that is credited counts as that much off the quote, and as nothing more.
pub proof fn a_credit_is_only_a_discount(quote: Cents, amount: Price, futures: Futures) {
  claim judge(quote, Fee { amount, is_credited: true }, futures)
    == judge(max(quote - amount, 0), Fee { amount: 0, is_credited: false }, futures)
}

// However large the credit, nobody is told to mend a machine that costs more to keep than to
// replace.
pub proof fn no_credit_saves_a_money_pit(quote: Cents, fee: Fee, futures: Futures) {
  claim if futures.keep > futures.replace { judge(quote, fee, futures) == :replace }
}
