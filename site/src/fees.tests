import ./answers { Answers }
import ./catalog
import ./outlook { Futures }
import ./samples { three_faults }

test "a diagnosis is worth a cent less than would tie it with the next best path" {
  var unwilling = copy three_faults
  unwilling.suspects[0].price_to_try = none

  // A free diagnosis would cost $745 in all, and replacing costs $900.
  expect worthwhile(unwilling) == [Span { low: 0, high: 154_99 }]

  // The part, and then a free diagnosis, would cost $725.
  expect worthwhile(three_faults).is_empty()
}

test "under a parts warranty, a diagnosis can lose at one fee and win at a higher one" {
  covered = Situation {
    suspects: [
      Suspect {
        chance: 250,
        usual_bill: 170_00,
        bill_without_warranty: 210_00,
        price_to_try: 40_00,
      },
      Suspect {
        chance: 250,
        usual_bill: 180_00,
        bill_without_warranty: 400_00,
        price_to_try: none,
      },
      Suspect {
        chance: 500,
        usual_bill: 100_00,
        bill_without_warranty: 100_00,
        price_to_try: none,
      },
    ],
    success: 100,
    fee: Fee { amount: 0, is_credited: true },
    futures: Futures { keep: 0, replace: 150_00 },
  }

  // The part costs $127.50 and a quarter of the fee. A diagnosis ties with that at $10, costs
  // $137.50 at any fee from $30 to $100, and ties with replacing at $125.
  expect worthwhile(covered) == [Span { low: 0, high: 9_99 }, Span { low: 40_01, high: 124_99 }]
}

test "a diagnosis can be worth any fee that can be typed" {
  priceless = Situation {
    ..three_faults,
    success: 0,
    futures: Futures { keep: 0, replace: 2 * max_price },
  }

  expect worthwhile(priceless) == [Span { low: 0, high: max_price }]
}

test "a diagnosis is advised at just the fees that are stated" (drawn: Answers, fee: u16) {
  given = Answers { ..drawn, price: each(drawn.price, 850_00) }
  is_stated = worthwhile(situation_of(given)).any(span => span.low <= fee <= span.high)
  expect (advise(situation_of(Answers { ..given, fee })).best.path == :diagnose) == is_stated
}

test "the stated fees end where the advice changes, at any age and with any warranty" {
  given = Answers {
    ..Answers(each(catalog.Appliance.all)),
    age: each(2, 9),
    warranty: each(answers.Warranty.all),
    skill: each(:beginner, :handy),
  }

  spans = worthwhile(situation_of(given))
  edges = spans.flat_map(it => [max(it.low - 1, 0), it.low, it.high, it.high + 1])
  for fee in edges + List.filled_by(100, i => i * 5_00) {
    is_stated = spans.any(span => span.low <= fee <= span.high)
    expect (advise(situation_of(Answers { ..given, fee })).best.path == :diagnose) == is_stated
  }
}
