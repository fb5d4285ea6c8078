// What it costs the owner to fit a part herself, once the technician has named its fault.
import ./answers { Percent }
import ./money { Cents, Price, divide_rounded }
import ./quote { Fate, Futures, Total }

// The costs are from here on, over the whole stay.
pub type Fitting {
  pub readonly price: Price,
  pub readonly success: Percent,
  // What she does if the part doesn't help.
  pub readonly fallback: Fate,
  pub readonly cost_if_cured: Total,
  pub readonly cost_if_not: Total,
  pub readonly cost: Total,
}
  // Its cost is the average of its two endings, to the nearest cent. A half goes up.
  claim -100
    <= 2 * (@success * @cost_if_cured + (100 - @success) * @cost_if_not - 100 * @cost)
    < 100

// A repair after a part that didn't help has no warranty, no credit and no further fee.
pub fn Fitting.new(price: Price, success: Percent, bill: Cents, futures: Futures) -> Fitting {
  claim never panics
  claim terminates
  claim result.price == price and result.success == success
  claim result.cost_if_cured == price + futures.keep
  claim result.cost_if_not == price + min(bill + futures.keep, futures.replace)
  claim (result.fallback == :repair) == (bill + futures.keep <= futures.replace)

  // She never gets the part's price back, and risks no more than that by trying.
  claim price + min(futures.keep, futures.replace) <= result.cost
  claim result.cost <= price + max(futures.keep, futures.replace)

  repaired = bill + futures.keep
  cost_if_cured = price + futures.keep
  cost_if_not = price + min(repaired, futures.replace)
  Fitting {
    price,
    success,
    fallback: if repaired <= futures.replace { :repair } else { :replace },
    cost_if_cured,
    cost_if_not,
    cost: divide_rounded(success * cost_if_cured + (100 - success) * cost_if_not, 100),
  }
}
