const futures = Futures { keep: 400_00, replace: 700_00 }
const sunk = Fee { amount: 89_00, is_credited: false }
const credited = Fee { amount: 89_00, is_credited: true }

test "the limit is what keeping saves, and one cent more changes the advice" {
  expect limit(sunk, futures) == 300_00
  expect judge(300_00, sunk, futures) == :repair
  expect judge(300_01, sunk, futures) == :replace
}

test "a credited fee raises the limit by its amount" {
  expect limit(credited, futures) == 389_00
  expect judge(389_00, credited, futures) == :repair
  expect judge(389_01, credited, futures) == :replace
}

test "a credit larger than the quote isn't paid out" {
  expect cost_of(:repair, 50_00, credited, futures) == 400_00
}

test "there's no limit if keeping costs more even with a free repair" {
  expect limit(credited, Futures { keep: 700_01, replace: 700_00 }) is none
  expect limit(sunk, Futures { keep: 700_00, replace: 700_00 }) == 0
}
