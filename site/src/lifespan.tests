test "a second machine counts by the chance that the first has died" {
  expect around(when_new(:washer)) == [72, 86, 101, 115, 130, 144, 158, 173, 187, 202, 216]
  expect succession(:washer, 72) == Succession { machines: whole, unused_months: 72 * whole }
  expect succession(:washer, 73).machines * 11 == 12 * whole
}

test "every month of life that's bought is either used or left over" {
  for appliance in Appliance.all {
    for months in 0..=max_stay * 12 {
      expected = succession(appliance, months)
      expect expected.machines * when_new(appliance) == months * whole + expected.unused_months
    }
  }
}
