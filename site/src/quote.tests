const futures = Futures { keep: 400_00, replace: 700_00 }
const sunk = Fee { amount: 89_00, is_credited: false }
const credited = Fee { amount: 89_00, is_credited: true }

test "the limit is what keeping saves, and one cent more changes the advice" {
  expect limit(sunk, futures, none) == 300_00
  expect judge(300_00, sunk, futures, none) == :repair
  expect judge(300_01, sunk, futures, none) == :replace
}

test "a credited fee raises the limit by its amount" {
  expect limit(credited, futures, none) == 389_00
  expect judge(389_00, credited, futures, none) == :repair
  expect judge(389_01, credited, futures, none) == :replace
}

test "a credit larger than the quote isn't paid out" {
  expect cost_of(:repair, 50_00, credited, futures) == 400_00
}

test "there's no limit if keeping costs more even with a free repair" {
  expect limit(credited, Futures { keep: 700_01, replace: 700_00 }, none) is none
  expect limit(sunk, Futures { keep: 700_00, replace: 700_00 }, none) == 0
}

test "a cheaper fitting sets the limit, and a tie goes to the quote" {
  fitting = Fitting(25_00, 70, 150_00, futures)
  expect limit(sunk, futures, fitting) == 70_00 and limit(credited, futures, fitting) == 159_00
  expect judge(159_00, credited, futures, fitting) == :repair
  expect judge(159_01, credited, futures, fitting) == :fit(fitting)
}

test "a fitting that ties with replacing isn't advised" {
  fitting = Fitting(255_00, 70, 150_00, futures)
  expect fitting.cost == futures.replace
  expect judge(300_01, sunk, futures, fitting) == :replace
}

test "a cheaper repairer sets the limit, and a tie goes to the quote" {
  expect limit(sunk, futures, none, other_price: 250_00) == 250_00
  expect judge(250_00, sunk, futures, none, other_price: 250_00) == :repair
  expect judge(250_01, sunk, futures, none, other_price: 250_00) == :elsewhere(250_00)
}

test "the other repairer wins a tie with replacing or fitting, and loses by a cent" {
  fitting = Fitting(25_00, 70, 150_00, futures)
  expect judge(480_00, sunk, futures, none, other_price: 300_00) == :elsewhere(300_00)
  expect judge(480_00, sunk, futures, none, other_price: 300_01) == :replace
  expect judge(480_00, sunk, futures, fitting, other_price: 70_00) == :elsewhere(70_00)
  expect judge(480_00, sunk, futures, fitting, other_price: 70_01) == :fit(fitting)
}

test "a credit comes off the quote, and not off the other repairer's price" {
  expect cost_of(:elsewhere(250_00), 480_00, credited, futures) == 650_00
  expect limit(credited, futures, none, other_price: 250_00) == 339_00
  expect judge(480_00, credited, futures, none, other_price: 300_01) == :replace
}
