test "each sheet's shares add up to a hundred, and it has a part to try" {
  for appliance in Appliance.all {
    expect appliance.sheet().faults.sum(fault => fault.share) == 100
    expect appliance.sheet().faults.any(fault => fault.is_easy)
  }
}
