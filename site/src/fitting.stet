// What it costs the owner to fit a part herself, once the technician has named its fault.
import ./answers { Percent }
import ./money { Cents, Price, Total, divide_rounded }
import ./outlook { Fate, Futures }

// A part that she could buy and fit herself.
pub data OwnPart {
  price: Price,
  // What a repair would cost if the part didn't help, with no warranty, credit or further fee.
  later_bill: Cents,
  // That's the table's usual bill, unless her part is dearer than the table's.
  is_later_bill_usual: Bool,
}

// The costs are from here on, over the whole stay.
pub type Fitting {
  pub readonly part: OwnPart,
  pub readonly success: Percent,
  // What she does if the part doesn't help.
  pub readonly fallback: Fate,
  pub readonly cost_if_cured: Total,
  pub readonly cost_if_not: Total,
  pub readonly cost: Total,
}
  // Its cost is the average of its two endings, to the nearest cent. A half goes up.
  claim -100
    <= 2 * (@success * @cost_if_cured + (100 - @success) * @cost_if_not - 100 * @cost)
    < 100

pub fn Fitting.new(part: OwnPart, success: Percent, futures: Futures) -> Fitting {
  claim never panics
  claim terminates
  claim result.part == part and result.success == success
  claim result.cost_if_cured == part.price + futures.keep
  claim result.cost_if_not == part.price + min(part.later_bill + futures.keep, futures.replace)
  claim (result.fallback == :repair) == (part.later_bill + futures.keep <= futures.replace)

  // She never gets the part's price back, and risks no more than that by trying.
  claim part.price + min(futures.keep, futures.replace) <= result.cost
  claim result.cost <= part.price + max(futures.keep, futures.replace)

  repaired = part.later_bill + futures.keep
  cost_if_cured = part.price + futures.keep
  cost_if_not = part.price + min(repaired, futures.replace)
  Fitting {
    part,
    success,
    fallback: if repaired <= futures.replace { :repair } else { :replace },
    cost_if_cured,
    cost_if_not,
    cost: divide_rounded(success * cost_if_cured + (100 - success) * cost_if_not, 100),
  }
}
