test "a part that doesn't help leads to the cheaper of the usual bill and replacing" {
  futures = Futures { keep: 400_00, replace: 700_00 }
  (bill, fallback, cost) =
    each((150_00, Fate.repair, 470_00), (300_00, :repair, 515_00), (900_00, :replace, 515_00))
  fitting = Fitting(25_00, 70, bill, futures)
  expect fitting.fallback == fallback and fitting.cost == cost
}

test "half a cent goes up, even below zero" {
  expect Fitting(0, 70, 5, Futures { keep: 100, replace: 900 }).cost == 102
  expect Fitting(0, 70, 5, Futures { keep: -100, replace: 900 }).cost == -98
  expect Fitting(0, 90, 4, Futures { keep: 100, replace: 900 }).cost == 100
}
