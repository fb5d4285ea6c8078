// The fees at which a diagnosis is the best first step.
//
// They needn't be one range. If a warranty covers the part and the fee is credited, a higher fee
// can leave a diagnosis costing the same, while it adds to the cost of trying a part first.
import ./advice { advise, is_open }
import ./answers { Answers }
import ./money { Price, max_price }
import ./plans { Path }
import ./pricing { situation_of }
import ./quote { Fee, Terms }
import ./situation { Situation, Suspect }
import ./specs/path_costs { call_cost, fallback_cost, own_fault_saving, path_cost }

part proofs/fees

// Both ends are included.
pub data Span { low: Price, high: Price } where low <= high

pub fn worthwhile(situation: Situation) -> List<Span> {
  claim never panics
  claim terminates
  claim every fee: Price {
    (best_at(situation, fee) == :diagnose) == covers(result, fee)
  }

  // They're in order, and a cent beyond either end of one changes the advice.
  claim every i in 1..result.size { result[i - 1].high + 1 < result[i].low }

  var spans = List<Span>(), low = 0
  while low <= max_price {
    invariant every span in spans { span.high < low }
    invariant every fee: Price {
      if fee < low { (best_at(situation, fee) == :diagnose) == covers(spans, fee) }
    }

    path = best_at(situation, low)
    high = end_of_run(situation, path, low)
    if path == :diagnose { join(edit spans, Span { low, high }) }
    low = high + 1
  }

  spans
}

// If she types any fee, a diagnosis is advised just when the spans said that it would be. This
// doesn't rely on the helpers that the search shares with its own claim.
pub proof fn a_typed_fee_gets_the_promised_advice(answers: Answers, fee: Price) {
  claim (advise(situation_of(Answers { ..answers, fee })).best.path == :diagnose)
    == covers(worthwhile(situation_of(answers)), fee)

  typed = Fee { amount: fee, is_credited: answers.is_fee_credited }
  pricing.a_visit_changes_only_the_fee(answers, typed, answers.is_fee_paid, answers.quote)
}

pub spec fn covers(spans: [Span], fee: Int) -> Bool {
  any span in spans { span.low <= fee <= span.high }
}

// What would be advised if the fee were `amount`.
pub fn best_at(situation: Situation, amount: Price) -> Path {
  advise(with_fee(situation, amount)).best.path
}

fn with_fee(situation: Situation, amount: Price) -> Situation {
  Situation { ..situation, fee: Fee { ..situation.fee, amount } }
}

fn join(edit spans: List<Span>, next: Span) {
  if edit spans.last() is some(last) and last.high + 1 == next.low {
    last.high = next.high
  } else {
    spans.push(next)
  }
}

// How far above `low` its path stays the best, looking no further than the next bend.
fn end_of_run(situation: Situation, path: Path, low: Price) -> Price {
  proved require path == best_at(situation, low)
  claim low <= result
  claim every fee: Price {
    if low <= fee <= result {
      (best_at(situation, fee) == :diagnose) == (path == :diagnose)
    }
  } by {
    same_between(situation, low, fee, result)
  }

  bend = next_bend(situation, low)
  if best_at(situation, bend) == path { return bend }

  // Straight lines cross only once, so we can search by halves.
  var same = low, different = bend
  while different - same > 1 {
    invariant low <= same <= different <= bend and best_at(situation, same) == path

    middle = (same + different) / 2
    if best_at(situation, middle) == path { same = middle } else { different = middle }
  }

  same
}

// A path's cost follows the fee in a straight line, except where a credit brings a bill within the
// limit, and where it has paid all of one.
fn next_bend(situation: Situation, low: Price) -> Price {
  claim low <= result and is_straight(situation, low, result)

  situation.suspects.map(it => first_bend(situation, it, low)).min() else max_price
}

// A fault's limit is its own, unless its part is the one that was tried.
fn first_bend(situation: Situation, suspect: Suspect, low: Price) -> Price {
  terms = situation.terms(suspect)
  saving = terms.repair_worth()
  if_tried = Terms { ..terms, fitting: none }.repair_worth()
  after_a_part = min(
    bend_for(suspect.bill_without_warranty, saving, low),
    bend_for(suspect.bill_without_warranty, if_tried, low),
  )
  min(bend_for(suspect.usual_bill, saving, low), after_a_part)
}

fn bend_for(bill: Price, saving: Int, low: Price) -> Price {
  if saving < 0 or bill <= low { return max_price }
  if bill - saving > low { bill - saving } else { bill }
}
