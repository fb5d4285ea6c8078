import ./samples { own_part, three_faults }
import ./plans { Branch }
import ./quote { Fee }

test "a diagnosis leads to a repair only where that pays" {
  plan = diagnose(three_faults)
  expect plan.outcomes.map(it => it.ending) == [:repaired, :repaired, :replaced]
  expect plan.outcomes.map(it => it.cost) == [750_00, 900_00, 1000_00]
  expect plan.expected_cost() == 845_00
}

test "a credited fee is lost only if the machine is replaced" {
  plan = diagnose(Situation { ..three_faults, fee: Fee { amount: 100_00, is_credited: true } })
  expect plan.outcomes.map(it => it.cost) == [650_00, 800_00, 1000_00]
}

test "a part is paid for whether or not it helps" {
  // That's 40 + 0.4 × 500 + 0.6 × 900.
  expect try_part(three_faults, 0, 40_00, :replace).expected_cost() == 780_00

  // That's 40 + 0.4 × 500 + 0.1 × 750 + 0.3 × 900 + 0.2 × 1000.
  expect try_part(three_faults, 0, 40_00, :diagnose).expected_cost() == 785_00
}

test "a warranty pays the technician, unless a part was tried first" {
  var covered = copy three_faults
  for edit suspect in covered.suspects { suspect.usual_bill = 0 }
  expect diagnose(covered).expected_cost() == 600_00
  expect try_part(covered, 0, 40_00, :diagnose).expected_cost() == 785_00
}

test "a plan repairs at the limit, and not at a cent more" {
  (bill, ending) = each((400_00, Ending.repaired), (400_01, :replaced))
  var borderline = copy three_faults
  borderline.suspects[2] = Suspect {
    chance: 200,
    usual_bill: bill,
    bill_without_warranty: bill,
    price_to_try: none,
  }

  plan = each(diagnose(borderline), try_part(borderline, 0, 40_00, :diagnose))
  expect plan.outcomes.last()?.ending == ending
}

// Fitting the first fault's part comes to 40 + 500 + 0.2 × 150, which is $570 against $650. The
// third's comes to 90 + 0.8 × 500 + 0.2 × 900, which is $670 against $900.
fn two_to_fit() -> Situation {
  var situation = copy three_faults
  situation.suspects[0].part_to_fit = own_part(40_00, 150_00)
  situation.suspects[2].part_to_fit = own_part(90_00, 600_00)
  situation
}

test "a diagnosis leads to fitting the part where that's cheapest, which can end in two ways" {
  plan = diagnose(two_to_fit())
  expect plan.outcomes.map(it => it.cost) == [670_00, 900_00, 770_00]
  expect plan.branches() == [
    Branch { ending: :fixed_by_owner, chance: 560, cost: 654_29 },  // 40% at $640, and 16% at $690
    Branch { ending: :repaired, chance: 400, cost: 872_50 },        // 10% at $790, and 30% at $900
    Branch { ending: :replaced, chance: 40, cost: 1090_00 },
  ]
}

test "a diagnosis after a failed part can lead to fitting any part but that one" {
  // That's 40 + 0.4 × 500 + 0.1 × 750 + 0.3 × 900 + 0.2 × 770.
  expect try_part(two_to_fit(), 0, 40_00, :diagnose).expected_cost() == 739_00
}
