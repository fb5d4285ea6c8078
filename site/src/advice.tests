import ./answers { Answers, Warranty }
import ./odds
import ./outlook
import ./pricing { situation_of }
import ./samples { three_faults }

test "the cheapest of the three paths is advised" {
  advice = advise(three_faults)
  expect advice.shown.map(plan => plan.expected_cost()) == [900_00, 780_00, 845_00]
  expect advice.best.path == :try_part(0, 40_00, :replace)
}

test "the part that's shown is the best bet among them, even if it's dearer or comes later" {
  var two_parts = copy three_faults
  two_parts.suspects[2].price_to_try = 20_00  // With a diagnosis after it, that comes to $785.
  expect advise(two_parts).shown[1].path == :try_part(0, 40_00, :replace)
  two_parts.suspects.reverse()
  expect advise(two_parts).shown[1].path == :try_part(2, 40_00, :replace)
}

test "a tie goes to replacing, then to the part, and last to the diagnosis" {
  var tied = copy three_faults
  tied.suspects[0].price_to_try = 105_00
  expect advise(tied).shown.map(plan => plan.expected_cost()) == [900_00, 845_00, 845_00]
  expect advise(tied).best.path == :try_part(0, 105_00, :replace)

  (tied.suspects[0].price_to_try, tied.fee.amount) = (160_00, 155_00)
  expect advise(tied).shown.map(plan => plan.expected_cost()) == [900_00, 900_00, 900_00]
  expect advise(tied).best.path == :replace
}

test "no part is offered to someone who'd rather not, or who has tried one" {
  washer = Answers(:washer)
  expect advise(situation_of(washer)).shown.size == 3
  given = each(Answers { ..washer, skill: :unwilling }, Answers { ..washer, tried: 0 })
  expect advise(situation_of(given)).shown.map(plan => plan.path) == [:replace, :diagnose]
}

// This works the decision tree backward from the sheet, in floats, with none of the plans' code.
fn cheapest_by_tree(given: Answers) -> F64 {
  faults = given.appliance.sheet().faults
  chances = odds.chances(given).map(chance => F64(chance) / 1000.0)
  futures = outlook.futures(given)
  var cheapest = call_or_replace(given, chances, given.valid_warranty(), given.tried)
  if given.skill == :unwilling or given.tried is not none { return cheapest }

  for id, fault in faults {
    if not fault.is_easy { continue }
    cured = chances[id] * F64(given.skill.success) / 100.0
    var left = copy chances
    left[id] -= cured
    cost =
      F64(fault.part * 100) + cured * F64(futures.keep) + call_or_replace(given, left, :expired, id)
    cheapest = min(cheapest, cost)
  }

  cheapest
}

fn call_or_replace(given: Answers, chances: [F64], warranty: Warranty, tried: Int?) -> F64 {
  futures = outlook.futures(given)
  var calling = 0.0, replacing = 0.0
  for id, fault in given.appliance.sheet().faults {
    var owed = 0
    if warranty == :expired { owed += fault.part * 100 }
    if warranty != :full { owed += fault.labor * 100 }
    paid = if given.is_fee_credited { max(owed, given.fee) } else { owed + given.fee }
    var cheapest = min(paid + futures.keep, given.fee + futures.replace)
    if fault.is_easy and given.skill != :unwilling and tried != id {
      typed = if given.is_fee_paid and given.finding == id { given.part_price } else { none }
      part = typed else (fault.part * 100)
      var later_bill = (fault.part + fault.labor) * 100
      if part > fault.part * 100 { later_bill += part - fault.part * 100 }
      if_not_cured = min(later_bill + futures.keep, futures.replace)
      failure = if given.skill == :handy { 1 } else { 3 }
      in_tenths = (10 - failure) * futures.keep + failure * if_not_cured
      cheapest = min(cheapest, given.fee + part + (in_tenths + 5).floor_div(10))
    }

    calling += chances[id] * F64(cheapest)
    replacing += chances[id] * F64(futures.replace)
  }

  min(calling, replacing)
}

test "the advice costs what the best way through the decision tree does" (drawn: Answers) {
  given = each(drawn, Answers { ..drawn, price: 850_00, fee: 89_00, tried: none })
  advised = advise(situation_of(given)).best.expected_cost()
  expect (F64(advised) - cheapest_by_tree(given)).abs() <= 0.501
}

test "the decision tree takes the typed price of the part that was found" {
  given = Answers {
    appliance: :dryer,
    age: 0,
    warranty: :parts,
    skill: :handy,
    stay: 1,
    parting: :leave,
    price: 1,
    tariff: 0,
    fee: 0,
    is_fee_credited: false,
    is_fee_paid: true,
    finding: 0,
    part_price: 0,
  }

  expect advise(situation_of(given)).best.expected_cost() == 0 and cheapest_by_tree(given) == 0.0
}

test "the decision tree raises the later bill for a dearer part" {
  given = Answers {
    ..Answers(:washer),
    skill: :handy,
    is_fee_credited: false,
    is_fee_paid: true,
    finding: 0,
    tried: 1,
    part_price: 56_00,
  }

  // That's $89 for the call, $56 for the part, $280.53 for the stay and a tenth of $186.
  expect advise(situation_of(given)).best.expected_cost() == 444_13
  expect cheapest_by_tree(given) == 444_13.0
}
