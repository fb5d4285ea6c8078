import ./catalog { FaultId, fault_count }

fn best_cost(report: Report) -> Int {
  report.cards.first_where(card => card.is_best)?.cost else panic("there's no best bet")
}

// Drawn prices are seldom close enough to the bills for the replies to compete.
fn with_usual_prices(drawn: Answers) -> Answers {
  Answers {
    ..drawn,
    age: drawn.age % 14,
    price: 850_00 + drawn.price % 100,
    fee: drawn.fee % 200_00,
    other_price: drawn.other_price.map(price => price % 600_00),
  }
}

test "a diagnosis costs what the page will later advise" (drawn: Answers) {
  given = Answers { ..each(drawn, with_usual_prices(drawn)), is_fee_paid: false }
  suspects = situation_of(given).suspects
  var in_thousandths = given.fee * 1000
  for id in 0..fault_count {
    visited = Answers {
      ..given,
      is_fee_paid: true,
      finding: id,
      part_price: none,
      quote: suspects[id].usual_bill,
      other_price: none,
    }

    in_thousandths += suspects[id].chance * best_cost(Report(visited))
  }

  card = Report(given).cards.first_where(it => it.title == "Pay for a diagnosis")
  expect card?.cost == (in_thousandths + 500).floor_div(1000)
}

test "with any finding, the stated limit is the last quote that's accepted" (
  drawn: Answers,
  finding: FaultId,
) {
  given = Answers { ..each(drawn, with_usual_prices(drawn)), is_fee_paid: true, finding }
  limit = money.parse(Report(given).limit.written)
  for quoted in [0, limit else 0, (limit else 0) + 1] {
    report = Report(Answers { ..given, quote: quoted })
    is_within = limit is some(highest) and quoted <= highest
    expect (report.title == "Accept the quote") == is_within
    expect report.cards.map(card => card.cost).min() == best_cost(report)
  }
}

test "a mended machine is run until it dies, so a shorter life can raise the limit" {
  fridge = Answers { ..Answers(:fridge), age: 9, stay: 11, parting: :leave }
  repaired = Answers { ..fridge, was_repaired: [true, false, false, false, false, false] }
  expect Report(fridge).limit.written == "$245.53" and Report(repaired).limit.written == "$266.26"
}

test "electricity counts only during the stay, even for a machine that's taken along" {
  dryer = Answers { ..Answers(:dryer), age: 10, parting: :bring }
  expect Report(Answers { ..dryer, stay: 1 }).limit.written == "$311.43"
  expect Report(Answers { ..dryer, stay: 5 }).limit.written == "$162.52"
}
