// What each fault would cost this owner, by her warranty, her skill and the prices that she typed.
import ./answers { Answers, Warranty }
import ./catalog { Fault, FaultId, fault_count }
import ./fitting { Fitting, OwnPart }
import ./money { Cents, Price }
import ./odds
import ./outlook
import ./quote { Fee, Terms }
import ./situation { Situation, Suspect }

pub fn situation_of(answers: Answers) -> Situation {
  claim never panics
  claim terminates
  claim result.fee == Fee { amount: answers.fee, is_credited: answers.is_fee_credited }
  claim result.futures == outlook.futures(answers) and result.success == answers.skill.success
  claim result.suspects.size == fault_count and result.suspects.sum(it => it.chance) == odds.certain
  claim every id, suspect in result.suspects {
    suspect.chance == odds.chances(answers)[id] and is_priced_from(suspect, id, answers)
  }

  faults = answers.appliance.sheet().faults
  chances = odds.chances(answers)

  Situation {
    suspects: List.filled_by(fault_count, id => Suspect {
      chance: chances[id],
      usual_bill: bill(faults[id], answers.valid_warranty()),
      bill_without_warranty: bill(faults[id], :expired),
      price_to_try: price_to_try(faults[id], answers),
      part_to_fit: part_to_fit(faults[id], id, answers),
    }),
    success: answers.skill.success,
    fee: Fee { amount: answers.fee, is_credited: answers.is_fee_credited },
    futures: outlook.futures(answers),
  }
}

// What her own quote is weighed against. The verdict, the big limit, its working and the named
// fault's row all come from here.
pub fn terms_of(answers: Answers) -> Terms {
  situation = situation_of(answers)
  Terms {
    fee: situation.fee,
    futures: situation.futures,
    fitting: fitting_of(answers),
    other_price: answers.known_other_price(),
  }
}

// The third reply to a quote, if the technician has named a fault whose part she could fit.
pub fn fitting_of(answers: Answers) -> Fitting? {
  claim if answers.is_fee_paid and answers.finding is some(id) {
    fault = answers.appliance.sheet().faults[id]
    price = answers.part_price else (fault.part * 100)
    later_bill = max(price, fault.part * 100) + fault.labor * 100
    if fault.is_easy and answers.skill != :unwilling and answers.tried != id {
      part = OwnPart { price, later_bill, is_later_bill_usual: price <= fault.part * 100 }
      result == Fitting(part, answers.skill.success, outlook.futures(answers))
    } else {
      result is none
    }
  } else {
    result is none
  }

  found = try answers.known_fault()
  situation = situation_of(answers)
  situation.fitting(situation.suspects[found])
}

// She's charged the sheet's prices, less what a warranty covers while she has tried no part. A
// price that she has typed counts only for fitting the part that was found, and the repair if that
// fails.
pub spec fn is_priced_from(suspect: Suspect, id: Int, answers: Answers) -> Bool {
  fault = answers.appliance.sheet().faults.get(id) else return false
  (part, labor) = (fault.part * 100, fault.labor * 100)
  is_untouched = answers.tried is none
  covered_part = if is_untouched and answers.warranty != :expired { part } else { 0 }
  covered_labor = if is_untouched and answers.warranty == :full { labor } else { 0 }
  could_fit = fault.is_easy and answers.skill != :unwilling
  could_try = could_fit and is_untouched
  is_found = answers.is_fee_paid and answers.finding == id
  real_price = if is_found and answers.part_price is some(typed) { typed } else { part }

  suspect.bill_without_warranty == part + labor
    and suspect.usual_bill == part + labor - covered_part - covered_labor
    and (if could_try { suspect.price_to_try == part } else { suspect.price_to_try is none })
    and if could_fit and answers.tried != id {
      suspect.part_to_fit is some(own)
        and own.price == real_price
        and own.later_bill == max(part, real_price) + labor
        and own.is_later_bill_usual == (own.later_bill == part + labor)
    } else {
      suspect.part_to_fit is none
    }
}

// Only one part is tried on a guess, so none is offered after the first has failed.
fn price_to_try(fault: Fault, answers: Answers) -> Price? {
  if would_fit(fault, answers) and answers.tried is none { fault.part * 100 } else { none }
}

fn part_to_fit(fault: Fault, id: FaultId, answers: Answers) -> OwnPart? {
  if not would_fit(fault, answers) or answers.tried == id { return none }

  listed = fault.part * 100
  price = if answers.known_fault() == id { answers.part_price else listed } else { listed }
  OwnPart {
    price,
    later_bill: max(price, listed) + fault.labor * 100,
    is_later_bill_usual: price <= listed,
  }
}

fn would_fit(fault: Fault, answers: Answers) -> Bool {
  fault.is_easy and answers.skill != :unwilling
}

fn bill(fault: Fault, warranty: Warranty) -> Price {
  match warranty {
    :expired => (fault.part + fault.labor) * 100
    :parts => fault.labor * 100
    :full => 0
  }
}

// Whoever repairs the machine after a failed fitting has to buy the same part, and be paid too.
pub proof fn no_repair_costs_less_than_its_part(answers: Answers, id: FaultId) {
  spec situation = situation_of(answers)
  spec labor = answers.appliance.sheet().faults[id].labor * 100
  claim if situation.fitting(situation.suspects[id]) is some(fitting)
      and fitting.fallback == :repair {
    fitting.cost_if_not - fitting.cost_if_cured >= fitting.part.price + labor
      and fitting.part.later_bill >= fitting.part.price + labor
  }

  claim if answers.known_fault() == id {
    fitting_of(answers) == situation.fitting(situation.suspects[id])
  }
}

// The fee and the quote have no part in the odds, the bills, or the costs of keeping and replacing.
// Nor has the visit itself, unless it found something.
pub proof fn a_visit_changes_only_the_fee(
  answers: Answers,
  fee: Fee,
  is_fee_paid: Bool,
  quoted: Cents?,
) {
  spec visited = Answers {
    ..answers,
    fee: fee.amount,
    is_fee_credited: fee.is_credited,
    is_fee_paid,
    quote: quoted,
  }

  require is_fee_paid == answers.is_fee_paid or answers.finding is none

  claim situation_of(visited) == Situation { ..situation_of(answers), fee }
}
