// The rules that compare one report with another, such as those before the visit and after it.
part of report

// The limit as it's written is accepted when it's typed as a quote, and a cent more is refused. The
// one that's written before the visit holds after it, unless a fault or another price is named.
pub proof fn the_stated_limit_is_exact(answers: Answers) {
  spec stated = Report(answers).limit.written
  spec visited = Answers {
    ..answers,
    is_fee_paid: true,
    finding: answers.known_fault(),
    other_price: answers.known_other_price(),
  }

  claim money.parse(stated) == limit_for(answers)
  claim if money.parse(stated) is some(typed) {
    refused = Report(Answers { ..visited, quote: typed + 1 }).title
    Report(Answers { ..visited, quote: typed }).title == "Accept the quote"
      and refused != "Accept the quote"
      and refuses_the_quote(refused, visited)
  }

  if limit_for(answers) is some(limit) { money.an_amount_reads_back(stated, limit) }
}

// Once a fee that isn't credited has been paid, the whole report is that of a free visit.
pub proof fn a_paid_fee_changes_nothing(answers: Answers) {
  require answers.is_fee_paid and not answers.is_fee_credited
  claim Report(answers) == Report(Answers { ..answers, fee: 0 })

  free = quote.Fee { amount: 0, is_credited: false }
  pricing.a_visit_changes_only_the_fee(answers, free, true, answers.quote)
}

// A finding and its part's price count only after the visit.
pub proof fn a_finding_waits_for_the_visit(answers: Answers) {
  require not answers.is_fee_paid

  spec unnamed = Answers { ..answers, finding: none, part_price: none }
  claim situation_of(answers) == situation_of(unnamed)
  claim Report(answers) == Report(unnamed)
}

// So does another repairer's price. The charts and the fees are worked out from the situation.
pub proof fn another_price_waits_for_the_visit(answers: Answers) {
  require not answers.is_fee_paid

  spec emptied = Answers { ..answers, other_price: none }
  claim situation_of(answers) == situation_of(emptied)
  claim Report(answers) == Report(emptied)
  claim fault_rows(answers) == fault_rows(emptied)
}

// With no other price, a quote is weighed against replacing and any fitting, and nothing else.
pub proof fn an_empty_price_counts_for_nothing(answers: Answers) {
  require answers.other_price is none

  spec futures = situation_of(answers).futures
  spec fitting = fitting_of(answers)
  spec saving = min(futures.replace, fitting?.cost else futures.replace) - futures.keep
  spec credit = if answers.is_fee_credited { answers.fee } else { 0 }
  claim if limit_for(answers) is some(limit) {
    saving >= 0 and limit == saving + credit
  } else {
    saving < 0
  }

  claim if answers.is_fee_paid and answers.quote is not none {
    Report(answers).cards.size == if fitting is none { 2 } else { 3 }
  }
}

// Asking another repairer adds a last card, which no fee or credit makes cheaper. It changes no
// other card's cost, and never makes her accept a quote that she'd have refused.
pub proof fn another_price_only_adds_a_card(answers: Answers, price: Cents) {
  require answers.is_fee_paid and answers.quote is not none and answers.other_price is none

  spec asked = Answers { ..answers, other_price: price }
  spec before = Report(answers).cards
  spec after = Report(asked).cards
  claim after.size == before.size + 1
  claim after[before.size].title == "Use the other repairer"
  claim after[before.size].cost == price + situation_of(answers).futures.keep
  claim every i, card in before { after[i].title == card.title and after[i].cost == card.cost }
  claim if limit_for(asked) is some(lower) {
    limit_for(answers) is some(limit) and lower <= limit
  } else {
    limit_for(answers) is none
  }
}

// The limit that the table gives a fault before the visit is the one that holds once it's found.
pub proof fn a_fault_keeps_its_limit(answers: Answers, fault: FaultId) {
  require not answers.is_fee_paid

  spec situation = situation_of(answers)
  claim situation.limit(situation.suspects[fault]) == limit_for(with_usual_quote(answers, fault))
}
