import ./samples { own_part }

test "a part that doesn't help leads to the cheaper of its later bill and replacing" {
  futures = Futures { keep: 400_00, replace: 700_00 }
  (later_bill, fallback, cost) =
    each((150_00, Fate.repair, 470_00), (300_00, :repair, 515_00), (900_00, :replace, 515_00))
  fitting = Fitting(own_part(25_00, later_bill), 70, futures)
  expect fitting.fallback == fallback and fitting.cost == cost
}

test "half a cent goes up, even below zero" {
  expect Fitting(own_part(0, 5), 70, Futures { keep: 100, replace: 900 }).cost == 102
  expect Fitting(own_part(0, 5), 70, Futures { keep: -100, replace: 900 }).cost == -98
  expect Fitting(own_part(0, 4), 90, Futures { keep: 100, replace: 900 }).cost == 100
}
