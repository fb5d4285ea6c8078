// The advice, the limits and the cards, just as the page states them. The views only draw these.
import ./advice { Advice, advise }
import ./answers { Answers }
import ./catalog { FaultId, Sheet, fault_count }
import ./money { Cents }
import ./odds
import ./plans { Path, Plan }
import ./pricing { fitting_of, situation_of, terms_of }
import ./quote { Choice, Terms }
import ./situation { Situation, Suspect }
import ./specs/path_costs { call_cost, path_cost }
import ./words

part specs/report, proofs/report, proofs/diagnosis

// A card is for a path before the visit, and for a reply to the quote after it.
pub type Subject = plan(Plan) | choice(Choice)

// `is_best` gives it the "Best bet" ribbon.
pub data Card { subject: Subject, key title: Text, tone: Literal, cost: Int, is_best: Bool }

// The highest quote to accept, and where it comes from.
pub data Limit {
  // This is none if even a free repair would cost more in the end.
  amount: Cents?,
  written: Text,
  // The reply that a quote has to beat, and what a free repair would save against it.
  rival: Choice,
  repair_worth: Int,
  // Before the visit, the page warns of any fault whose own limit is lower.
  has_warning: Bool,
}

pub type Report {
  pub readonly title: Text,
  pub readonly tone: Literal,
  pub readonly limit: Limit,
  pub readonly cards: List<Card>,
}
  // One card has the ribbon. It's the one that the title names, and none shows a lower cost.
  claim @cards.is_empty() or @cards.count(card => card.is_best) == 1
  claim every card in @cards {
    if card.is_best {
      card.title == @title
        and card.tone == @tone
        and every other in @cards { card.cost <= other.cost }
    }
  }

pub fn Report.new(answers: Answers) -> Report {
  claim never panics
  claim terminates
  claim result.limit.amount == limit_for(answers)
  claim match limit_for(answers) {
    some(cents) => result.limit.written == money.exact(cents)
    none => result.limit.written == "None"
  }

  claim if answers.is_fee_paid {
    judges_the_quote(result, answers)
  } else {
    compares_the_paths(result, answers)
  }

  (situation, terms) = (situation_of(answers), terms_of(answers))
  amount = terms.limit()
  limit = Limit {
    amount,
    written: amount.map(cents => money.exact(cents)) else "None",
    rival: terms.rival(),
    repair_worth: terms.repair_worth(),
    has_warning: not answers.is_fee_paid and has_lower_limits(situation, amount),
  }

  if not answers.is_fee_paid {
    return of_paths(advise(situation), answers.appliance.sheet(), limit)
  }

  if answers.quote is some(quoted) { return of_quote(quoted, terms, answers, limit) }

  // The advice has to wait for a quote, unless none would be low enough.
  if amount is none {
    Report {
      title: words.choice_title(:replace, answers),
      tone: words.choice_tone(:replace),
      limit,
      cards: [],
    }
  } else {
    Report {
      title: "That depends on the quote",
      tone: words.choice_tone(:repair),
      limit,
      cards: [],
    }
  }
}

fn has_lower_limits(situation: Situation, limit: Cents?) -> Bool {
  general = limit else return false
  situation.suspects.any(it => situation.limit(it) is some(own) and own < general)
}

fn of_paths(advised: Advice, sheet: Sheet, limit: Limit) -> Report {
  best = advised.best.path
  cards = advised.shown.map(plan => Card {
    subject: :plan(plan),
    title: words.title(plan.path, sheet),
    tone: words.tone(plan.path),
    cost: plan.expected_cost(),
    is_best: plan.path == best,
  })

  Report { title: words.title(best, sheet), tone: words.tone(best), limit, cards }
}

fn of_quote(quoted: Cents, terms: Terms, answers: Answers, limit: Limit) -> Report {
  best = terms.judge(quoted)
  cards = terms.choices().map(choice => Card {
    subject: :choice(choice),
    title: words.choice_title(choice, answers),
    tone: words.choice_tone(choice),
    cost: terms.cost_of(choice, quoted),
    is_best: choice == best,
  })

  Report { title: words.choice_title(best, answers), tone: words.choice_tone(best), limit, cards }
}

// What the fault table says of one fault: the highest quote to accept, and what to do if it's so.
pub data Row { limit: Cents?, reply: Choice }

pub fn fault_rows(answers: Answers) -> List<Row> {
  claim never panics
  claim terminates
  claim result.size == fault_count

  // A named fault's row agrees with the verdict. No other row follows the quote or the other price.
  spec unpriced = situation_of(Answers { ..answers, quote: none, other_price: none })
  claim every id, row in result {
    if answers.is_fee_paid and answers.finding == id {
      quoted = Answers { ..answers, quote: answers.quote else unpriced.suspects[id].usual_bill }
      row.limit == limit_for(answers)
        and words.choice_title(row.reply, quoted) == Report(quoted).title
    } else {
      row.limit == unpriced.limit(unpriced.suspects[id])
        and row.reply == usual_reply(unpriced, unpriced.suspects[id])
    }
  }

  situation = situation_of(answers)
  List.filled_by(fault_count, id => {
    suspect = situation.suspects[id]
    (terms, quoted) = if answers.known_fault() == id {
      (terms_of(answers), answers.quote else suspect.usual_bill)
    } else {
      (situation.terms(suspect), suspect.usual_bill)
    }

    Row { limit: terms.limit(), reply: terms.judge(quoted) }
  })
}
