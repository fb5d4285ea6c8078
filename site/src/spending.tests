import ./planner
import ./pricing { situation_of }

test "an axis has round steps, and takes in zero" {
  expect Axis.around([126_00, 786_00]).ticks() == [0, 200_00, 400_00, 600_00, 800_00]
  expect Axis.around([-30_00, 100_00]).ticks() == [-50_00, 0, 50_00, 100_00]
  expect Axis.around([0]).ticks() == [0, 1_00]
}

test "today's spending is the bills and the new machines that a plan leads to" {
  given = Answers { appliance: :washer, price: 720_00 }
  totals = running_totals(planner.diagnose(situation_of(given)), given)
  expect totals.size == 7
  expect totals[0] == 334_04  // That's 204.60 + 0.16 × (89 + 720).
  expect totals[1] == 381_62  // A year adds 0.84 × 49.10 + 0.16 × 39.60.
}

test "a fitting that fails and leads to a new machine counts in today's spending" {
  given = Answers { ..Answers(:washer), age: 10, is_fee_credited: false }
  var situation = situation_of(given)
  for id in 0..situation.suspects.size {
    situation.suspects[id].chance = if id == 2 { 1000 } else { 0 }
  }

  // That's 89 + 25 + 0.3 × 700, and the half cent by which the fitting's cost was rounded up.
  expect running_totals(planner.diagnose(situation), given)[0] == 324_01
}
