// The replies to a technician's quote, which of them is best, and the highest quote to accept.
import ./answers { Percent }
import ./fitting { Fitting, OwnPart }
import ./money { Cents, Price }
import ./outlook { Futures }

pub data Fee { amount: Price, is_credited: Bool }

// A reply to a quote. To go `elsewhere` is to have another repairer do the job, at that price.
pub type Choice = repair | replace | fit(Fitting) | elsewhere(price: Cents)

// All that a quote is weighed against. No field has a default, so that none can be forgotten.
pub data Terms { fee: Fee, futures: Futures, fitting: Fitting?, other_price: Cents? }

pub fn Terms.choices(self) -> List<Choice> {
  var replies: List<Choice> = [:repair, :replace]
  if @fitting is some(offered) { replies.push(:fit(offered)) }
  if @other_price is some(price) { replies.push(:elsewhere(price)) }
  replies
}

// What's left to pay of a quote. A credit larger than the quote isn't refunded.
pub fn Fee.left_to_pay(self, quote: Cents) -> Cents {
  claim if not @is_credited { result == quote }
  claim if @is_credited { @amount + result == max(@amount, quote) }

  if @is_credited { max(quote - @amount, 0) } else { quote }
}

// What a choice costs from here on. The fee is gone either way, so it's in none of them.
pub fn Terms.cost_of(self, choice: Choice, quote: Cents) -> Int {
  spec credit = if @fee.is_credited { min(@fee.amount, quote) } else { 0 }
  claim if choice == :repair { result + credit == quote + @futures.keep }
  claim if choice == :replace { result == @futures.replace }
  claim if choice is :fit(fitting) { result == fitting.cost }

  // Only the firm that took the fee credits it.
  claim if choice is :elsewhere(price) { result == price + @futures.keep }

  match choice {
    :repair => @fee.left_to_pay(quote) + @futures.keep
    :replace => @futures.replace
    :fit(fitting) => fitting.cost
    :elsewhere(price) => price + @futures.keep
  }
}

// The best reply to a quote that's too high. A tie goes to the other repairer, and then to
// replacing, which is less bother than fitting.
pub fn Terms.rival(self) -> Choice {
  if @other_price is some(price) and price <= @repair_worth() { return :elsewhere(price) }
  if @fitting is some(offered) and offered.cost < @futures.replace { return :fit(offered) }
  :replace
}

// A tie goes to the repair, which keeps a machine off the scrap heap.
pub fn Terms.judge(self, quote: Cents) -> Choice {
  claim never panics
  claim terminates
  claim @choices().has(result)
  claim every other in @choices() { @cost_of(result, quote) <= @cost_of(other, quote) }

  // Ties go to the quote, then to the other repairer, then to replacing, and last to fitting.
  claim result == :repair or @cost_of(result, quote) < @cost_of(:repair, quote)
  claim if result is :replace | :fit(_) and @other_price is some(price) {
    @cost_of(result, quote) < @cost_of(:elsewhere(price), quote)
  }

  claim if result is :fit(offered) { offered.cost < @futures.replace }

  other = @rival()
  if @cost_of(:repair, quote) <= @cost_of(other, quote) { :repair } else { other }
}

// The highest quote to accept, or none if even a free repair would cost more in the end.
pub fn Terms.limit(self) -> Cents? {
  claim never panics
  claim terminates
  claim match result {
    some(highest) => every quote: Cents { (@judge(quote) == :repair) == (quote <= highest) }
    none => every quote: Cents { @judge(quote) != :repair }
  }

  // One cent more is still a quote that can be given.
  claim if result is some(highest) { highest < money.max_cents }

  saving = @repair_worth()
  if saving < 0 { return none }
  if @fee.is_credited { saving + @fee.amount } else { saving }
}

// What a free repair would save, against the best of the other replies.
pub fn Terms.repair_worth(self) -> Int {
  saving = min(@futures.replace, @fitting?.cost else @futures.replace) - @futures.keep
  min(saving, @other_price else saving)
}

// A fee that isn't credited leaves the advice and the limit just as a free visit would.
pub proof fn a_paid_fee_is_sunk(quote: Cents, amount: Price, terms: Terms) {
  spec paid = Terms { ..terms, fee: Fee { amount, is_credited: false } }
  spec free = Terms { ..terms, fee: Fee { amount: 0, is_credited: false } }
  claim paid.judge(quote) == free.judge(quote)
  claim paid.limit() == free.limit()
}

// A fee that is credited counts as that much off the quote, and as nothing more.
pub proof fn a_credit_is_only_a_discount(quote: Cents, amount: Price, terms: Terms) {
  spec credited = Terms { ..terms, fee: Fee { amount, is_credited: true } }
  spec free = Terms { ..terms, fee: Fee { amount: 0, is_credited: false } }
  claim credited.judge(quote) == free.judge(max(quote - amount, 0))
}

// However large the credit, and however cheap the part or the other repairer, nobody is told to
// mend a machine that costs more to keep than to replace.
pub proof fn no_credit_saves_a_money_pit(
  quote: Cents,
  terms: Terms,
  part: OwnPart,
  success: Percent,
) {
  spec fitting = Fitting(part, success, terms.futures)
  claim if terms.futures.keep > terms.futures.replace {
    Terms { ..terms, fitting: none }.judge(quote) == :replace
      and Terms { ..terms, fitting }.judge(quote) == :replace
  }
}
