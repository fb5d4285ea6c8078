import ./samples { own_part }

const futures = Futures { keep: 400_00, replace: 700_00 }

const sunk = Terms {
  fee: Fee { amount: 89_00, is_credited: false },
  futures,
  fitting: none,
  other_price: none,
}

const credited = Terms { ..sunk, fee: Fee { amount: 89_00, is_credited: true } }

test "the limit is what keeping saves, and one cent more changes the advice" {
  expect sunk.limit() == 300_00
  expect sunk.judge(300_00) == :repair
  expect sunk.judge(300_01) == :replace
}

test "a credited fee raises the limit by its amount" {
  expect credited.limit() == 389_00
  expect credited.judge(389_00) == :repair
  expect credited.judge(389_01) == :replace
}

test "a credit larger than the quote isn't paid out" {
  expect credited.cost_of(:repair, 50_00) == 400_00
}

test "there's no limit if keeping costs more even with a free repair" {
  expect Terms { ..credited, futures: Futures { keep: 700_01, replace: 700_00 } }.limit() is none
  expect Terms { ..sunk, futures: Futures { keep: 700_00, replace: 700_00 } }.limit() == 0
}

test "a cheaper fitting sets the limit, and a tie goes to the quote" {
  fitting = Fitting(own_part(25_00, 150_00), 70, futures)
  terms = Terms { ..credited, fitting }
  expect Terms { ..sunk, fitting }.limit() == 70_00 and terms.limit() == 159_00
  expect terms.judge(159_00) == :repair
  expect terms.judge(159_01) == :fit(fitting)
}

test "a fitting that ties with replacing isn't advised" {
  fitting = Fitting(own_part(255_00, 150_00), 70, futures)
  expect fitting.cost == futures.replace
  expect Terms { ..sunk, fitting }.judge(300_01) == :replace
}

test "a cheaper repairer sets the limit, and a tie goes to the quote" {
  terms = Terms { ..sunk, other_price: 250_00 }
  expect terms.limit() == 250_00
  expect terms.judge(250_00) == :repair
  expect terms.judge(250_01) == :elsewhere(250_00)
}

test "the other repairer wins a tie with replacing or fitting, and loses by a cent" {
  fitting = Fitting(own_part(25_00, 150_00), 70, futures)
  expect Terms { ..sunk, other_price: 300_00 }.judge(480_00) == :elsewhere(300_00)
  expect Terms { ..sunk, other_price: 300_01 }.judge(480_00) == :replace
  expect Terms { ..sunk, fitting, other_price: 70_00 }.judge(480_00) == :elsewhere(70_00)
  expect Terms { ..sunk, fitting, other_price: 70_01 }.judge(480_00) == :fit(fitting)
}

test "a credit comes off the quote, and not off the other repairer's price" {
  expect credited.cost_of(:elsewhere(250_00), 480_00) == 650_00
  expect Terms { ..credited, other_price: 250_00 }.limit() == 339_00
  expect Terms { ..credited, other_price: 300_01 }.judge(480_00) == :replace
}
