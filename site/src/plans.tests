import ./samples { three_faults }

test "a diagnosis leads to a repair only where that pays" {
  plan = diagnose(three_faults)
  expect plan.outcomes.map(it => it.ending) == [:repaired, :repaired, :replaced]
  expect plan.outcomes.map(it => it.cost) == [750_00, 900_00, 1000_00]
  expect plan.expected_cost() == 845_00
}

test "a credited fee is lost only if the machine is replaced" {
  plan = diagnose(Situation { ..three_faults, fee: Fee { amount: 100_00, is_credited: true } })
  expect plan.outcomes.map(it => it.cost) == [650_00, 800_00, 1000_00]
}

test "a part is paid for whether or not it helps" {
  // That's 40 + 0.4 × 500 + 0.6 × 900.
  expect try_part(three_faults, 0, 40_00, :replace).expected_cost() == 780_00

  // That's 40 + 0.4 × 500 + 0.1 × 750 + 0.3 × 900 + 0.2 × 1000.
  expect try_part(three_faults, 0, 40_00, :diagnose).expected_cost() == 785_00
}

test "a warranty pays the technician, unless a part was tried first" {
  var covered = copy three_faults
  for edit suspect in covered.suspects { suspect.bill = 0 }
  expect diagnose(covered).expected_cost() == 600_00
  expect try_part(covered, 0, 40_00, :diagnose).expected_cost() == 785_00
}

test "a plan repairs at the limit, and not at a cent more" {
  (bill, ending) = each((400_00, Ending.repaired), (400_01, :replaced))
  var borderline = copy three_faults
  borderline.suspects[2] = Suspect { chance: 200, bill, full_bill: bill, part: none }
  plan = each(diagnose(borderline), try_part(borderline, 0, 40_00, :diagnose))
  expect plan.outcomes.last()?.ending == ending
}
