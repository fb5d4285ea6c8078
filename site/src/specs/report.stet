// What the report should say. These check report.stet, so they mustn't be merged with its code,
// however alike they look.
part of report

// What her quote should be weighed against. This checks `terms_of`, so it mustn't call it.
pub spec fn terms_for(answers: Answers) -> Terms {
  situation = situation_of(answers)
  Terms {
    fee: situation.fee,
    futures: situation.futures,
    fitting: fitting_of(answers),
    other_price: if answers.is_fee_paid { answers.other_price } else { none },
  }
}

pub spec fn limit_for(answers: Answers) -> Cents? { terms_for(answers).limit() }

// The best reply if this is the fault, and its usual bill is quoted.
pub spec fn usual_reply(situation: Situation, suspect: Suspect) -> Choice {
  situation.terms(suspect).judge(suspect.usual_bill)
}

// There's a card for each path that the rules show, and the title names the one that they advise.
pub spec fn compares_the_paths(report: Report, answers: Answers) -> Bool {
  advised = advise(situation_of(answers))
  sheet = answers.appliance.sheet()
  if report.cards.size != advised.shown.size { return false }

  names(report.title, advised.best.path, sheet) and every i, plan in advised.shown {
    card = report.cards[i]
    card.subject == :plan(plan)
      and names(card.title, plan.path, sheet)
      and card.cost == plan.expected_cost()
      and card.is_best == (plan.path == advised.best.path)
      and plan.outcomes.sum(it => it.weight) == plans.whole_weight
  }
}

pub spec fn names(title: Str, path: Path, sheet: Sheet) -> Bool {
  match path {
    :replace => title == "Replace it now"
    :try_part(id, _, _) =>
      sheet.faults.get(id) is some(fault) and title == "Try a new " + fault.name.lower_ascii()
    :diagnose => title == "Pay for a diagnosis"
  }
}

// The title follows the limit, and each reply's card has what that would cost from here on.
pub spec fn judges_the_quote(report: Report, answers: Answers) -> Bool {
  names_the_best = match (answers.quote, limit_for(answers)) {
    (some(cents), some(limit)) if cents <= limit => report.title == "Accept the quote"
    (none, some(_)) => report.title == "That depends on the quote"
    (_, some(_)) => refuses_the_quote(report.title, answers)
    (_, none) => report.title == "Replace it now"
  }

  quoted = answers.quote else return names_the_best and report.cards.is_empty()
  terms = terms_for(answers)
  choices = terms.choices()
  names_the_best and report.cards.size == choices.size and every i, choice in choices {
    report.cards[i].subject == :choice(choice)
      and report.cards[i].title == words.choice_title(choice, answers)
      and report.cards[i].cost == terms.cost_of(choice, quoted)
  }
}

// She's sent to the other repairer if nothing else is cheaper. Failing that, she's told to fit the
// part that was found if that beats replacing, and otherwise to replace.
pub spec fn refuses_the_quote(title: Str, answers: Answers) -> Bool {
  futures = situation_of(answers).futures
  if answers.other_price is some(price)
      and price + futures.keep
        <= min(futures.replace, fitting_of(answers)?.cost else futures.replace) {
    title == "Use the other repairer"
  } else if answers.finding is some(found)
      and fitting_of(answers) is some(fitting)
      and fitting.cost < futures.replace {
    title == "Fit the " + answers.appliance.sheet().faults[found].name.lower_ascii() + " yourself"
  } else {
    title == "Replace it now"
  }
}

// The answers once the technician has found this fault and quoted its usual bill, and before she
// has asked anyone else.
pub spec fn with_usual_quote(answers: Answers, fault: FaultId) -> Answers {
  bill = situation_of(answers).suspects[fault].usual_bill
  Answers {
    ..answers,
    is_fee_paid: true,
    finding: fault,
    part_price: none,
    quote: bill,
    other_price: none,
  }
}

// A fault's odds, times the cost on the card that will have the ribbon if it's found.
pub spec fn later_cost(answers: Answers, fault: FaultId) -> Int {
  best = Report(with_usual_quote(answers, fault)).cards.first_where(card => card.is_best)
  situation_of(answers).suspects[fault].chance * (best?.cost else 0)
}
