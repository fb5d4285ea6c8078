// The advice, the limits and the cards, just as the page states them. The views only draw these.
import ./advice { Advice, advise }
import ./answers { Answers }
import ./catalog { FaultId, Sheet, fault_count }
import ./money { Cents }
import ./odds
import ./plans { Path, Plan }
import ./pricing { fitting_of, situation_of, terms_of }
import ./quote { Choice, Terms }
import ./situation { Situation }
import ./specs/path_costs { call_cost, path_cost }
import ./words

part proofs/report

// A card is for a path before the visit, and for a reply to the quote after it.
pub type Subject = plan(Plan) | choice(Choice)

// `is_best` gives it the "Best bet" ribbon.
pub data Card { subject: Subject, key title: Text, tone: Literal, cost: Int, is_best: Bool }

// The highest quote to accept, and where it comes from.
pub data Limit {
  // This is none if even a free repair would cost more in the end.
  amount: Cents?,
  written: Text,
  // The reply that a quote has to beat, and what a free repair would save against it.
  rival: Choice,
  repair_worth: Int,
  // Before the visit, the page warns of any fault whose own limit is lower.
  has_warning: Bool,
}

pub type Report {
  pub readonly title: Text,
  pub readonly tone: Literal,
  pub readonly limit: Limit,
  pub readonly cards: List<Card>,
}
  // One card has the ribbon. It's the one that the title names, and none shows a lower cost.
  claim @cards.is_empty() or @cards.count(card => card.is_best) == 1
  claim every card in @cards {
    if card.is_best {
      card.title == @title
        and card.tone == @tone
        and every other in @cards { card.cost <= other.cost }
    }
  }

pub fn Report.new(answers: Answers) -> Report {
  claim never panics
  claim terminates
  claim result.limit.amount == limit_for(answers)
  claim match limit_for(answers) {
    some(cents) => result.limit.written == money.exact(cents)
    none => result.limit.written == "None"
  }

  claim if answers.is_fee_paid {
    judges_the_quote(result, answers)
  } else {
    compares_the_paths(result, answers)
  }

  (situation, terms) = (situation_of(answers), terms_of(answers))
  amount = terms.limit()
  limit = Limit {
    amount,
    written: amount.map(cents => money.exact(cents)) else "None",
    rival: terms.rival(),
    repair_worth: terms.repair_worth(),
    has_warning: not answers.is_fee_paid and has_lower_limits(situation, amount),
  }

  if not answers.is_fee_paid {
    return of_paths(advise(situation), answers.appliance.sheet(), limit)
  }

  if answers.quote is some(quoted) { return of_quote(quoted, terms, answers, limit) }

  // The advice has to wait for a quote, unless none would be low enough.
  if amount is none {
    Report {
      title: words.choice_title(:replace, answers),
      tone: words.choice_tone(:replace),
      limit,
      cards: [],
    }
  } else {
    Report {
      title: "That depends on the quote",
      tone: words.choice_tone(:repair),
      limit,
      cards: [],
    }
  }
}

fn has_lower_limits(situation: Situation, limit: Cents?) -> Bool {
  general = limit else return false
  situation.suspects.any(it => situation.limit(it) is some(own) and own < general)
}

fn of_paths(advised: Advice, sheet: Sheet, limit: Limit) -> Report {
  best = advised.best.path
  cards = advised.shown.map(plan => Card {
    subject: :plan(plan),
    title: words.title(plan.path, sheet),
    tone: words.tone(plan.path),
    cost: plan.expected_cost(),
    is_best: plan.path == best,
  })

  Report { title: words.title(best, sheet), tone: words.tone(best), limit, cards }
}

fn of_quote(quoted: Cents, terms: Terms, answers: Answers, limit: Limit) -> Report {
  best = terms.judge(quoted)
  cards = terms.choices().map(choice => Card {
    subject: :choice(choice),
    title: words.choice_title(choice, answers),
    tone: words.choice_tone(choice),
    cost: terms.cost_of(choice, quoted),
    is_best: choice == best,
  })

  Report { title: words.choice_title(best, answers), tone: words.choice_tone(best), limit, cards }
}

// What the fault table says of one fault: the highest quote to accept, and what to do if it's so.
pub data Row { limit: Cents?, reply: Choice }

pub fn fault_rows(answers: Answers) -> List<Row> {
  claim never panics
  claim terminates
  claim result.size == fault_count

  // A named fault's row agrees with the verdict. No other row follows the quote or the other price.
  spec unpriced = situation_of(Answers { ..answers, quote: none, other_price: none })
  claim every id, row in result {
    if answers.is_fee_paid and answers.finding == id {
      quoted = Answers { ..answers, quote: answers.quote else unpriced.suspects[id].usual_bill }
      row.limit == limit_for(answers)
        and words.choice_title(row.reply, quoted) == Report(quoted).title
    } else {
      row.limit == unpriced.limit(unpriced.suspects[id])
        and row.reply == unpriced.reply(unpriced.suspects[id])
    }
  }

  situation = situation_of(answers)
  List.filled_by(fault_count, id => {
    suspect = situation.suspects[id]
    if answers.known_fault() != id {
      return Row { limit: situation.limit(suspect), reply: situation.reply(suspect) }
    }

    terms = terms_of(answers)
    Row { limit: terms.limit(), reply: terms.judge(answers.quote else suspect.usual_bill) }
  })
}

// This checks `terms_of`, so it mustn't call it.
pub spec fn terms_for(answers: Answers) -> Terms {
  situation = situation_of(answers)
  Terms {
    fee: situation.fee,
    futures: situation.futures,
    fitting: fitting_of(answers),
    other_price: if answers.is_fee_paid { answers.other_price } else { none },
  }
}

pub spec fn limit_for(answers: Answers) -> Cents? { terms_for(answers).limit() }

// There's a card for each path that the rules show, and the title names the one that they advise.
pub spec fn compares_the_paths(report: Report, answers: Answers) -> Bool {
  advised = advise(situation_of(answers))
  sheet = answers.appliance.sheet()
  if report.cards.size != advised.shown.size { return false }

  names(report.title, advised.best.path, sheet) and every i, plan in advised.shown {
    card = report.cards[i]
    card.subject == :plan(plan)
      and names(card.title, plan.path, sheet)
      and card.cost == plan.expected_cost()
      and card.is_best == (plan.path == advised.best.path)
      and plan.outcomes.sum(it => it.weight) == plans.whole_weight
  }
}

pub spec fn names(title: Str, path: Path, sheet: Sheet) -> Bool {
  match path {
    :replace => title == "Replace it now"
    :try_part(id, _, _) =>
      sheet.faults.get(id) is some(fault) and title == "Try a new " + fault.name.lower_ascii()
    :diagnose => title == "Pay for a diagnosis"
  }
}

// The title follows the limit, and each reply's card has what that would cost from here on.
pub spec fn judges_the_quote(report: Report, answers: Answers) -> Bool {
  names_the_best = match (answers.quote, limit_for(answers)) {
    (some(cents), some(limit)) if cents <= limit => report.title == "Accept the quote"
    (none, some(_)) => report.title == "That depends on the quote"
    (_, some(_)) => refuses_the_quote(report.title, answers)
    (_, none) => report.title == "Replace it now"
  }

  quoted = answers.quote else return names_the_best and report.cards.is_empty()
  terms = terms_for(answers)
  choices = terms.choices()
  names_the_best and report.cards.size == choices.size and every i, choice in choices {
    report.cards[i].subject == :choice(choice)
      and report.cards[i].title == words.choice_title(choice, answers)
      and report.cards[i].cost == terms.cost_of(choice, quoted)
  }
}

// She's sent to the other repairer if nothing else is cheaper. Failing that, she's told to fit the
// part that was found if that beats replacing, and otherwise to replace.
pub spec fn refuses_the_quote(title: Str, answers: Answers) -> Bool {
  futures = situation_of(answers).futures
  if answers.other_price is some(price)
      and price + futures.keep
        <= min(futures.replace, fitting_of(answers)?.cost else futures.replace) {
    title == "Use the other repairer"
  } else if answers.finding is some(found)
      and fitting_of(answers) is some(fitting)
      and fitting.cost < futures.replace {
    title == "Fit the " + answers.appliance.sheet().faults[found].name.lower_ascii() + " yourself"
  } else {
    title == "Replace it now"
  }
}

// The limit as it's written is accepted when it's typed as a quote, and a cent more is refused. The
// one that's written before the visit holds after it, unless a fault or another price is named.
pub proof fn the_stated_limit_is_exact(answers: Answers) {
  spec stated = Report(answers).limit.written
  spec visited = Answers {
    ..answers,
    is_fee_paid: true,
    finding: answers.known_fault(),
    other_price: answers.other_offer(),
  }

  claim money.parse(stated) == limit_for(answers)
  claim if money.parse(stated) is some(typed) {
    refused = Report(Answers { ..visited, quote: typed + 1 }).title
    Report(Answers { ..visited, quote: typed }).title == "Accept the quote"
      and refused != "Accept the quote"
      and refuses_the_quote(refused, visited)
  }

  if limit_for(answers) is some(limit) { money.an_amount_reads_back(stated, limit) }
}

// Once a fee that isn't credited has been paid, the whole report is that of a free visit.
pub proof fn a_paid_fee_changes_nothing(answers: Answers) {
  require answers.is_fee_paid and not answers.is_fee_credited
  claim Report(answers) == Report(Answers { ..answers, fee: 0 })

  free = quote.Fee { amount: 0, is_credited: false }
  pricing.a_visit_changes_only_the_fee(answers, free, true, answers.quote)
}

// A finding and its part's price count only after the visit.
pub proof fn a_finding_waits_for_the_visit(answers: Answers) {
  require not answers.is_fee_paid

  spec unnamed = Answers { ..answers, finding: none, part_price: none }
  claim situation_of(answers) == situation_of(unnamed)
  claim Report(answers) == Report(unnamed)
}

// So does another repairer's price. The charts and the fees are worked out from the situation.
pub proof fn another_price_waits_for_the_visit(answers: Answers) {
  require not answers.is_fee_paid

  spec emptied = Answers { ..answers, other_price: none }
  claim situation_of(answers) == situation_of(emptied)
  claim Report(answers) == Report(emptied)
  claim fault_rows(answers) == fault_rows(emptied)
}

// With no other price, a quote is weighed against replacing and any fitting, and nothing else.
pub proof fn an_empty_price_counts_for_nothing(answers: Answers) {
  require answers.other_price is none

  spec futures = situation_of(answers).futures
  spec fitting = fitting_of(answers)
  spec saving = min(futures.replace, fitting?.cost else futures.replace) - futures.keep
  spec credit = if answers.is_fee_credited { answers.fee } else { 0 }
  claim if limit_for(answers) is some(limit) {
    saving >= 0 and limit == saving + credit
  } else {
    saving < 0
  }

  claim if answers.is_fee_paid and answers.quote is not none {
    Report(answers).cards.size == if fitting is none { 2 } else { 3 }
  }
}

// Asking another repairer adds a last card, which no fee or credit makes cheaper. It changes no
// other card's cost, and never makes her accept a quote that she'd have refused.
pub proof fn another_price_only_adds_a_card(answers: Answers, price: Cents) {
  require answers.is_fee_paid and answers.quote is not none and answers.other_price is none

  spec asked = Answers { ..answers, other_price: price }
  spec before = Report(answers).cards
  spec after = Report(asked).cards
  claim after.size == before.size + 1
  claim after[before.size].title == "Use the other repairer"
  claim after[before.size].cost == price + situation_of(answers).futures.keep
  claim every i, card in before { after[i].title == card.title and after[i].cost == card.cost }
  claim if limit_for(asked) is some(lower) {
    limit_for(answers) is some(limit) and lower <= limit
  } else {
    limit_for(answers) is none
  }
}

// The answers once the technician has found this fault and quoted its usual bill, and before she
// has asked anyone else.
pub spec fn with_usual_quote(answers: Answers, fault: FaultId) -> Answers {
  bill = situation_of(answers).suspects[fault].usual_bill
  Answers {
    ..answers,
    is_fee_paid: true,
    finding: fault,
    part_price: none,
    quote: bill,
    other_price: none,
  }
}

// The limit that the table gives a fault before the visit is the one that holds once it's found.
pub proof fn a_fault_keeps_its_limit(answers: Answers, fault: FaultId) {
  require not answers.is_fee_paid

  spec situation = situation_of(answers)
  claim situation.limit(situation.suspects[fault]) == limit_for(with_usual_quote(answers, fault))
}

// A fault's odds, times the cost on the card that will have the ribbon if it's found.
pub spec fn later_cost(answers: Answers, fault: FaultId) -> Int {
  best = Report(with_usual_quote(answers, fault)).cards.first_where(card => card.is_best)
  situation_of(answers).suspects[fault].chance * (best?.cost else 0)
}

// To the nearest cent, its card shows the fee, and then each fault's later cost by its odds.
pub proof fn a_diagnosis_costs_what_is_later_advised(answers: Answers) {
  require not answers.is_fee_paid

  spec exact =
    odds.certain * answers.fee + range_list(0, fault_count).sum(id => later_cost(answers, id))
  claim every card in Report(answers).cards {
    if card.subject is :plan(plan) and plan.path == :diagnose {
      -odds.certain <= 2 * (exact - odds.certain * card.cost) < odds.certain
    }
  }

  situation = situation_of(answers)
  prove every id in 0..fault_count {
    later_cost(answers, id)
      == situation.suspects[id].chance
        * (call_cost(situation, situation.suspects[id]) - answers.fee)
  } by {
    a_call_gets_the_later_advice(answers, id)
  }

  the_calls_add_up(situation, id => later_cost(answers, id), fault_count)
  the_card_rounds_the_diagnosis(answers)
}
