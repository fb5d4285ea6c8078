import test_tabs { open_tab }
import ./steps { after_visit, quote_field, text }

// A new one lasts 144 months, so it's worth $10 a month. Its electricity is $66 a year.
const washer = Answers { appliance: :washer, price: 1440_00, tariff: 30 }

test "age and earlier repairs shorten the life that's left, but never to nothing" {
  expect months_left(Answers { ..washer, age: 0 }) == 144
  expect months_left(washer) == 84
  twice = [true, true, false, false, false, false]
  expect months_left(Answers { ..washer, was_repaired: twice }) == 67
  expect months_left(Answers { ..washer, age: 30, was_repaired: [true; 6] }) == 5
}

test "an older machine costs more to run" {
  expect yearly_power(washer, 0) == 66_00
  expect yearly_power(washer, 25) == 132_00
}

test "a new machine's unused years come back in full, by half or not at all" {
  (parting, back) = each((answers.Parting.bring, 840_00), (:sell, 420_00), (:leave, 0))
  expect ledger(:replace, Answers { ..washer, parting }, 5)
    == Ledger { machines: 1440_00, power: 330_00, resale: back }
}

test "a stay that may outlast the new machine counts the whole price of the next" {
  // Three of its eleven lifespans are under nine years. So 14/11 machines are bought, of which 9/12
  // of one is used up, and the rest is sold for half.
  expect ledger(:replace, washer, 9) == Ledger { machines: 1832_73, power: 594_00, resale: 376_36 }
}

test "an old machine that outlasts the stay needs no successor" {
  // On average it has 72 months left after the year, and is sold for half of their worth.
  expect ledger(:repair, washer, 1) == Ledger { machines: 0, power: 81_84, resale: 360_00 }
}

test "an old machine that dies during the stay only puts off the purchase" {
  worn_out = Answers { ..washer, age: 25 }
  expect lifespans(worn_out) == [6, 7, 8, 10, 11, 12, 13, 14, 16, 17, 18]

  // On average that's one year at $132 and four at $66, and then the new one has 96 months left.
  expect ledger(:repair, worn_out, 5) == Ledger { machines: 1440_00, power: 396_00, resale: 480_00 }
  expect futures(worn_out) == Futures { keep: 1356_00, replace: 1350_00 }
}

test "a purchase counts by the chance that it's needed" {
  // Three of the eleven lifespans, of 42, 50 and 59 months, are shorter than the stay.
  expect ledger(:repair, washer, 5).machines == 392_73
}

test "spending only grows with the years" (given: Answers, fate: Fate) {
  for year in 0..given.stay {
    expect ledger(fate, given, year).spent() <= ledger(fate, given, year + 1).spent()
  }
}

test "the dearest machine's costs are within bounds" (given: Answers) {
  costs = futures(Answers { ..given, price: money.max_price })
  expect costs.replace > 0 and costs.keep.abs() < 3 * money.max_price
}

test "the longest stay with the dearest machine may take four of them" {
  dearest = Answers { appliance: :dishwasher, price: money.max_price, stay: answers.max_stay }

  // Each lasts 5 to 15 years. Two fall short of twenty in 55 of 121 ways, and three in 35 of 1,331.
  expect ledger(:replace, dearest, dearest.stay).machines == 248_084_12
}

test "putting off a purchase gains nothing if the new machine will be left behind" with test_tabs {
  tab = open_tab("/")
  tab.type("Age", "11")  // It has 51 months left at most, and the stay is 60.
  expect text(tab, "#limit") != "None"
  tab.click("Leave it")
  expect text(tab, "#limit") == "None"
}

test "a long stay doesn't scrap a sound machine" with test_tabs {
  tab = open_tab("/")
  tab.click(after_visit)
  tab.type("You expect to stay", "13")
  tab.click("Leave it")

  // One is as good as a new one, which costs $700. The other has seven years left.
  (age, quoted) = each(("0", "500"), ("6", "0"))
  tab.type("Age", age)
  tab.type(quote_field, quoted)
  expect text(tab, "#advice") == "Accept the quote"
}

// The next two hold for any fair way to cost a stay. Ten amounts are rounded, by half a cent each.
test "mending a machine that's as good as new saves the price of a new one" (drawn: Answers) {
  costs = futures(Answers { ..drawn, age: 0, was_repaired: [false; 6] })
  expect (costs.replace - costs.keep - drawn.price).abs() <= 5
}

test "mending never saves more than the price of a new one" (given: Answers) {
  costs = futures(given)
  expect costs.replace - costs.keep <= given.price + 5
}

// This works back from moving day a month at a time, in floats, by the assumptions that the page
// lists. It gives the stay's cost for each number of months that the old machine may have left. One
// with none left is replaced at once.
fn costs_by_months(given: Answers) -> List<F64> {
  sheet = given.appliance.sheet()
  full_life = F64(sheet.life_years * 12)
  monthly_worth = F64(given.price * given.parting.recovered) / 100.0 / full_life
  new_power = F64(sheet.kwh_a_year * given.tariff) / 12.0
  old_power = new_power * (1.0 + 0.04 * F64(given.age))

  var with_new = List.filled_by(sheet.life_years * 18 + 1, left => -monthly_worth * F64(left))
  var with_old = copy with_new
  for _ in 0..given.stay * 12 {
    for left in reverse 1..with_new.size {
      with_new[left] = new_power + with_new[left - 1]
      with_old[left] = old_power + with_old[left - 1]
    }

    var buying = F64(given.price)
    for tenths in 5..=15 {
      buying += with_new[(sheet.life_years * 12 * tenths + 5) / 10] / 11.0
    }

    (with_new[0], with_old[0]) = (buying, buying)
  }

  with_old
}

test "the stay costs what it would a month at a time" (given: Answers) {
  // A year's electricity is rounded to the cent, and so are three amounts and their averages.
  rounding = 0.5 * F64(given.stay + 6)
  costs = futures(given)
  modeled = costs_by_months(given)
  expect (F64(costs.replace) - modeled[0]).abs() <= rounding

  var keeping = 0.0
  for life in lifespans(given) { keeping += modeled[life] / 11.0 }
  expect (F64(costs.keep) - keeping).abs() <= rounding
}
