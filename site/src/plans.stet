// The paths that the owner can take, and the ways that each can end.
import ./catalog { fault_count }
import ./fitting { Fitting }
import ./money { Price, Total, divide_rounded }
import ./odds { Chance }
import ./outlook { Fate }
import ./situation { Situation, Suspect }

// What the owner does if the part doesn't help.
pub type Fallback = replace | diagnose
pub type Path = replace | try_part(fault: Int, price: Price, fallback: Fallback) | diagnose

pub type Ending = fixed_by_owner | repaired | replaced

// An outcome's weight is a fault's chance times a percentage, so that none has to be rounded.
pub const whole_weight = odds.certain * 100

pub type Weight = Int where 0 <= it <= whole_weight

// A part may or may not cure a fault.
pub const max_outcomes = 2 * fault_count

// If she fits the part that a technician names, `cost` is what she expects before she does, and
// `ending` is what follows if it doesn't help.
pub data Outcome { ending: Ending, weight: Weight, cost: Total, fitting: Fitting? = none }

// How much of the outcome's weight ends this way.
pub fn Outcome.weight_of(self, ending: Ending) -> Weight {
  cured = @weight * (@fitting?.success else 0) / 100
  (if ending == :fixed_by_owner { cured } else { 0 })
    + if ending == @ending { @weight - cured } else { 0 }
}

fn Outcome.cost_if(self, ending: Ending) -> Int {
  fitting = @fitting else return @cost
  spent_before = @cost - fitting.cost
  spent_before + if ending == :fixed_by_owner { fitting.cost_if_cured } else { fitting.cost_if_not }
}

pub data Plan { path: Path, outcomes: List<Outcome> } where outcomes.size <= max_outcomes

// Plans are compared by this, which is the expected cost before it's divided and rounded.
pub fn Plan.weighted_cost(self) -> Int {
  claim never panics
  claim terminates
  claim result.abs() <= max_outcomes * whole_weight * money.max_cents

  @outcomes.sum(it => it.weight * it.cost)
}

pub fn Plan.expected_cost(self) -> Int {
  // It's right to the nearest cent.
  claim -whole_weight <= 2 * (@weighted_cost() - result * whole_weight) < whole_weight

  divide_rounded(@weighted_cost(), whole_weight)
}

// The outcomes that end alike, with their average cost.
pub data Branch { key ending: Ending, chance: Chance, cost: Int }

pub fn Plan.weight_of(self, ending: Ending) -> Int {
  claim never panics
  claim 0 <= result <= max_outcomes * whole_weight
  claim every outcome in @outcomes { outcome.weight_of(ending) <= result }

  @outcomes.sum(it => it.weight_of(ending))
}

pub fn Plan.branches(self) -> List<Branch> {
  require @outcomes.any(it => it.weight > 0)
  claim never panics
  claim terminates
  claim result.sum(it => it.chance) == odds.certain

  endings = Ending.all.filter(ending => @weight_of(ending) > 0)
  weights = endings.map(ending => @weight_of(ending))
  chances = odds.in_proportion(weights)
  List.filled_by(endings.size, i => {
    ending = endings[i]
    weighted = @outcomes.sum(it => it.weight_of(ending) * it.cost_if(ending))
    Branch { ending, chance: chances[i], cost: divide_rounded(weighted, weights[i]) }
  })
}

pub fn fitting_branches(fitting: Fitting) -> List<Branch> {
  claim result.sum(it => it.chance) == odds.certain

  cured = fitting.success * odds.certain / 100
  [
    Branch { ending: :fixed_by_owner, chance: cured, cost: fitting.cost_if_cured },
    Branch {
      ending: ending_of(fitting.fallback),
      chance: odds.certain - cured,
      cost: fitting.cost_if_not,
    },
  ]
}

fn ending_of(fate: Fate) -> Ending {
  if fate == :repair { :repaired } else { :replaced }
}

// What it costs to turn a quote down, by replacing or by fitting the part. This and the specs up to
// `own_fault_saving` say what a path should cost, and share no code with the plans or with `quote`.
pub spec fn refusal_cost(situation: Situation, suspect: Suspect) -> Int {
  (keep, replace) = (situation.futures.keep, situation.futures.replace)
  part = suspect.part_to_fit else return replace
  if_not_cured = min(part.later_bill + keep, replace)
  afterward = situation.success * keep + (100 - situation.success) * if_not_cured
  min(replace, part.price + (afterward + 50).floor_div(100))
}

// What a call to the technician comes to in all, if the owner then does whatever is cheapest.
pub spec fn call_cost(situation: Situation, suspect: Suspect) -> Int {
  (fee, bill) = (situation.fee, suspect.usual_bill)
  paid_if_repaired = if fee.is_credited { max(fee.amount, bill) } else { fee.amount + bill }
  min(paid_if_repaired + situation.futures.keep, fee.amount + refusal_cost(situation, suspect))
}

// There's no warranty once a part has been tried.
pub spec fn uncovered(suspect: Suspect) -> Suspect {
  Suspect { ..suspect, usual_bill: suspect.bill_without_warranty }
}

// Nor is the same part fitted again.
pub spec fn unfittable(suspect: Suspect) -> Suspect { Suspect { ..suspect, part_to_fit: none } }

// What follows a part that didn't help.
pub spec fn fallback_cost(situation: Situation, fallback: Fallback, suspect: Suspect) -> Int {
  match fallback {
    :replace => situation.futures.replace
    :diagnose => call_cost(situation, uncovered(suspect))
  }
}

// A path's expected cost, times `whole_weight`.
pub spec fn path_cost(situation: Situation, path: Path) -> Int {
  suspects = situation.suspects
  match path {
    :replace => whole_weight * situation.futures.replace
    :diagnose => suspects.sum(it => it.chance * 100 * call_cost(situation, it))
    :try_part(fault, price, fallback) => suspects.sum(
      it => it.chance * 100 * (price + fallback_cost(situation, fallback, it))
    ) - own_fault_saving(situation, fault, fallback)
  }
}

// If it's the right part and is fitted well, the owner keeps the machine and skips the fallback. If
// it's fitted badly, she takes the fallback, and isn't offered that part again.
pub spec fn own_fault_saving(situation: Situation, fault: Int, fallback: Fallback) -> Int {
  suspect = situation.suspects.get(fault) else return 0
  cured = suspect.chance * situation.success
  not_cured = suspect.chance * 100 - cured
  suspect.chance * 100 * fallback_cost(situation, fallback, suspect)
    - cured * situation.futures.keep
    - not_cured * fallback_cost(situation, fallback, unfittable(suspect))
}

// How much of a call's weight ends this way. The quote is accepted just when the bill is within the
// limit that the page states for that fault. Otherwise she fits the part, if that beats replacing.
pub spec fn call_weight(
  situation: Situation,
  suspect: Suspect,
  weight: Int,
  ending: Ending,
) -> Int {
  futures = situation.futures
  highest = situation.limit(suspect)
  is_accepted = highest is some(limit) and suspect.usual_bill <= limit
  is_fitted = not is_accepted and refusal_cost(situation, suspect) < futures.replace
  is_worth_later_bill =
    suspect.part_to_fit is some(part) and part.later_bill + futures.keep <= futures.replace
  is_repaired = is_accepted or (is_fitted and is_worth_later_bill)
  cured = if is_fitted { weight * situation.success / 100 } else { 0 }
  match ending {
    :fixed_by_owner => cured
    :repaired => if is_repaired { weight - cured } else { 0 }
    :replaced => if is_repaired { 0 } else { weight - cured }
  }
}

// The same, once a part hasn't helped.
pub spec fn fallback_weight(
  situation: Situation,
  fallback: Fallback,
  suspect: Suspect,
  weight: Int,
  ending: Ending,
) -> Int {
  match fallback {
    :replace => if ending == :replaced { weight } else { 0 }
    :diagnose => call_weight(situation, uncovered(suspect), weight, ending)
  }
}

// How much weight an ending gains by the part's being the right one for its own fault.
pub spec fn own_fault_weight(
  situation: Situation,
  fault: Int,
  fallback: Fallback,
  ending: Ending,
) -> Int {
  suspect = situation.suspects.get(fault) else return 0
  (weight, cured) = (suspect.chance * 100, suspect.chance * situation.success)
  (if ending == :fixed_by_owner { cured } else { 0 })
    + fallback_weight(situation, fallback, unfittable(suspect), weight - cured, ending)
    - fallback_weight(situation, fallback, suspect, weight, ending)
}

pub fn replace_now(situation: Situation) -> Plan {
  claim result.path == :replace and result.weighted_cost() == path_cost(situation, :replace)
  claim result.weight_of(:replaced) == whole_weight
  claim result.expected_cost() == situation.futures.replace

  only = Outcome { ending: :replaced, weight: whole_weight, cost: situation.futures.replace }
  Plan { path: :replace, outcomes: [only] }
}

pub fn diagnose(situation: Situation) -> Plan {
  // No chance is dropped or counted twice.
  claim result.outcomes.sum(it => it.weight) == 100 * situation.suspects.sum(it => it.chance)
  claim result.path == :diagnose and result.weighted_cost() == path_cost(situation, :diagnose)
  claim result.outcomes.size == situation.suspects.size
  claim every id, suspect in situation.suspects {
    result.outcomes[id].weight == suspect.chance * 100
      and result.outcomes[id].cost == call_cost(situation, suspect)
      and every ending: Ending {
        result.outcomes[id].weight_of(ending)
          == call_weight(situation, suspect, suspect.chance * 100, ending)
      }
  }

  outcomes = situation.suspects.map(it => visit(situation, it, it.chance * 100))
  Plan { path: :diagnose, outcomes }
}

// The owner buys one fault's part and fits it. That voids any warranty.
pub fn try_part(situation: Situation, fault: Int, price: Price, fallback: Fallback) -> Plan {
  claim result.outcomes.sum(it => it.weight) == 100 * situation.suspects.sum(it => it.chance)
  claim result.path == :try_part(fault, price, fallback)
  claim result.weighted_cost() == path_cost(situation, result.path)
  claim every ending: Ending {
    result.weight_of(ending)
      == situation.suspects.sum(
        it => fallback_weight(situation, fallback, it, it.chance * 100, ending)
      ) + own_fault_weight(situation, fault, fallback, ending)
  }

  // However it ends, she never gets the part's price back.
  claim every outcome in result.outcomes {
    outcome.cost >= price + min(situation.futures.keep, situation.futures.replace)
  }

  var outcomes =
    situation.suspects.map(it => fall_back(situation, price, fallback, it, it.chance * 100))

  // The sums are first proved as if the part cured nothing, and then corrected for its own fault.
  spec all_failed = outcomes
  prove all_failed.sum(it => it.weight * it.cost) == situation.suspects.sum(
    it => it.chance * 100 * (price + fallback_cost(situation, fallback, it))
  )
  prove every ending: Ending {
    all_failed.sum(it => it.weight_of(ending)) == situation.suspects.sum(
      it => fallback_weight(situation, fallback, it, it.chance * 100, ending)
    )
  }

  if situation.suspects.get(fault) is some(own) {
    // The part may cure its own fault, and isn't fitted again if it doesn't.
    cured = own.chance * situation.success
    tried = Suspect { ..own, part_to_fit: none }
    outcomes[fault] = fall_back(situation, price, fallback, tried, own.chance * 100 - cured)
    cost = price + situation.futures.keep
    outcomes.insert(fault, Outcome { ending: :fixed_by_owner, weight: cured, cost })

    prove outcomes.sum(it => it.weight * it.cost)
      == all_failed.sum(it => it.weight * it.cost)
        - all_failed[fault].weight * all_failed[fault].cost
        + cured * cost
        + outcomes[fault + 1].weight * outcomes[fault + 1].cost
    prove all_failed[fault].weight * all_failed[fault].cost
        - cured * cost
        - outcomes[fault + 1].weight * outcomes[fault + 1].cost
      == own_fault_saving(situation, fault, fallback)
    prove every ending: Ending {
      outcomes.sum(it => it.weight_of(ending))
        == all_failed.sum(it => it.weight_of(ending))
          + own_fault_weight(situation, fault, fallback, ending)
    }
  }

  Plan { path: :try_part(fault, price, fallback), outcomes }
}

// The owner has spent `price` on a part that didn't help.
fn fall_back(
  situation: Situation,
  price: Price,
  fallback: Fallback,
  suspect: Suspect,
  weight: Weight,
) -> Outcome {
  claim result.cost == price + fallback_cost(situation, fallback, suspect)
    and result.weight == weight
  claim every ending: Ending {
    result.weight_of(ending) == fallback_weight(situation, fallback, suspect, weight, ending)
  }

  afterward = match fallback {
    :replace => Outcome { ending: :replaced, weight, cost: situation.futures.replace }
    :diagnose =>
      visit(situation, Suspect { ..suspect, usual_bill: suspect.bill_without_warranty }, weight)
  }

  Outcome { ..afterward, cost: price + afterward.cost }
}

// The owner pays the fee, hears the bill, and then does what the page would advise for that quote.
fn visit(situation: Situation, suspect: Suspect, weight: Weight) -> Outcome {
  claim result.cost == call_cost(situation, suspect) and result.weight == weight
  claim every ending: Ending {
    result.weight_of(ending) == call_weight(situation, suspect, weight, ending)
  }

  // Whatever the technician finds, she loses no more than the fee by having asked.
  claim result.cost <= situation.fee.amount + situation.futures.replace

  // And she never gets the fee back, even if it's credited.
  claim result.cost >= situation.fee.amount + min(situation.futures.keep, situation.futures.replace)

  terms = situation.terms(suspect)
  choice = terms.judge(suspect.usual_bill)
  cost = terms.fee.amount + terms.cost_of(choice, suspect.usual_bill)
  match choice {
    :repair => Outcome { ending: :repaired, weight, cost }
    :replace => Outcome { ending: :replaced, weight, cost }
    :fit(fitting) => Outcome { ending: ending_of(fitting.fallback), weight, cost, fitting }
    :elsewhere(_) => never  // A plan doesn't count on another repairer, so its terms have none.
  }
}
