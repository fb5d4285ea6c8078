// The paths that the owner can take, and the ways that each can end.
import ./answers { Percent }
import ./catalog { fault_count }
import ./fitting { Fitting }
import ./money { Price, divide_rounded }
import ./odds { Chance }
import ./quote { Fate, Fee, Futures, Total }

// A fault, as far as money goes.
pub data Suspect {
  chance: Chance,
  // What a technician would charge, and what they would if the warranty were void.
  bill: Price,
  full_bill: Price,
  // The price of the part, if the owner could try it on a guess.
  part: Price?,
  // And if she could fit it once a technician has named this fault.
  named_part: Price? = none,
}

pub type Suspects = List<Suspect> where it.size <= fault_count
pub data Situation { suspects: Suspects, success: Percent, fee: Fee, futures: Futures }

pub fn Situation.fitting(self, suspect: Suspect) -> Fitting? {
  Fitting(try suspect.named_part, @success, suspect.full_bill, @futures)
}

// What the owner does if the part doesn't help.
pub type Fallback = replace | diagnose
pub type Path = replace | try_part(fault: Int, price: Price, fallback: Fallback) | diagnose

pub type Ending = fixed_by_owner | repaired | replaced

// An outcome's weight is a fault's chance times a percentage, so that none has to be rounded.
pub const whole_weight = odds.certain * 100

pub type Weight = Int where 0 <= it <= whole_weight

// A part may or may not cure a fault.
pub const max_outcomes = 2 * fault_count

pub data Outcome { ending: Ending, weight: Weight, cost: Total }
pub data Plan { path: Path, outcomes: List<Outcome> } where outcomes.size <= max_outcomes

// Plans are compared by this, which is the expected cost before it's divided and rounded.
pub fn Plan.weighted_cost(self) -> Int {
  claim never panics
  claim terminates
  claim result.abs() <= max_outcomes * whole_weight * money.max_cents

  @outcomes.sum(it => it.weight * it.cost)
}

pub fn Plan.expected_cost(self) -> Int {
  // It's right to the nearest cent.
  claim -whole_weight <= 2 * (@weighted_cost() - result * whole_weight) < whole_weight

  divide_rounded(@weighted_cost(), whole_weight)
}

// The outcomes that end alike, with their average cost.
pub data Branch { key ending: Ending, chance: Chance, cost: Int }

pub fn Plan.weight_of(self, ending: Ending) -> Int {
  claim never panics
  claim 0 <= result <= max_outcomes * whole_weight
  claim every outcome in @outcomes { outcome.ending != ending or outcome.weight <= result }

  @outcomes.filter(it => it.ending == ending).sum(it => it.weight)
}

pub fn Plan.branches(self) -> List<Branch> {
  require @outcomes.any(it => it.weight > 0)
  claim never panics
  claim terminates
  claim result.sum(it => it.chance) == odds.certain

  endings = Ending.all.filter(ending => @weight_of(ending) > 0)
  weights = endings.map(ending => @weight_of(ending))
  chances = odds.in_proportion(weights)
  List.filled_by(endings.size, i => {
    ending = endings[i]
    weighted = @outcomes.filter(it => it.ending == ending).sum(it => it.weight * it.cost)
    Branch { ending, chance: chances[i], cost: divide_rounded(weighted, weights[i]) }
  })
}

pub fn fitting_branches(fitting: Fitting) -> List<Branch> {
  claim result.sum(it => it.chance) == odds.certain

  cured = fitting.success * odds.certain / 100
  [
    Branch { ending: :fixed_by_owner, chance: cured, cost: fitting.cost_if_cured },
    Branch {
      ending: ending_of(fitting.fallback),
      chance: odds.certain - cured,
      cost: fitting.cost_if_not,
    },
  ]
}

fn ending_of(fate: Fate) -> Ending {
  if fate == :repair { :repaired } else { :replaced }
}

// What a call to the technician comes to in all, if the owner then does whichever is cheaper. This
// and the next three say what a path should cost, and share no code with the plans or with `quote`.
pub spec fn call_cost(situation: Situation, bill: Int) -> Int {
  (fee, futures) = (situation.fee, situation.futures)
  paid_if_repaired = if fee.is_credited { max(fee.amount, bill) } else { fee.amount + bill }
  min(paid_if_repaired + futures.keep, fee.amount + futures.replace)
}

// What follows a part that didn't help. There's no warranty by then.
pub spec fn fallback_cost(situation: Situation, fallback: Fallback, suspect: Suspect) -> Int {
  match fallback {
    :replace => situation.futures.replace
    :diagnose => call_cost(situation, suspect.full_bill)
  }
}

// A path's expected cost, times `whole_weight`.
pub spec fn path_cost(situation: Situation, path: Path) -> Int {
  suspects = situation.suspects
  match path {
    :replace => whole_weight * situation.futures.replace
    :diagnose => suspects.sum(it => it.chance * 100 * call_cost(situation, it.bill))
    :try_part(fault, price, fallback) => suspects.sum(
      it => it.chance * 100 * (price + fallback_cost(situation, fallback, it))
    ) - saved_by_cure(situation, fault, fallback)
  }
}

// If it's the right part and is fitted well, the owner keeps the machine and skips the fallback.
pub spec fn saved_by_cure(situation: Situation, fault: Int, fallback: Fallback) -> Int {
  suspect = situation.suspects.get(fault) else return 0
  saved = fallback_cost(situation, fallback, suspect) - situation.futures.keep
  suspect.chance * situation.success * saved
}

// A call ends in a repair just when the bill is within the limit that the page states.
pub spec fn ending_at(situation: Situation, bill: Int) -> Ending {
  limit = quote.limit(situation.fee, situation.futures, none) else return :replaced
  if bill <= limit { :repaired } else { :replaced }
}

// How much of a fault's weight the part cures.
pub spec fn cured_weight(situation: Situation, fault: Int) -> Int {
  suspect = situation.suspects.get(fault) else return 0
  suspect.chance * situation.success
}

// How much of some weight ends in a repair, once a part hasn't helped.
pub spec fn repaired_weight(
  situation: Situation,
  fallback: Fallback,
  suspect: Suspect,
  percent: Int,
) -> Int {
  is_repaired = fallback == :diagnose and ending_at(situation, suspect.full_bill) == :repaired
  if is_repaired { suspect.chance * percent } else { 0 }
}

pub fn replace_now(situation: Situation) -> Plan {
  claim result.path == :replace and result.weighted_cost() == path_cost(situation, :replace)
  claim result.weight_of(:replaced) == whole_weight
  claim result.expected_cost() == situation.futures.replace

  only = Outcome { ending: :replaced, weight: whole_weight, cost: situation.futures.replace }
  Plan { path: :replace, outcomes: [only] }
}

pub fn diagnose(situation: Situation) -> Plan {
  // No chance is dropped or counted twice.
  claim result.outcomes.sum(it => it.weight) == 100 * situation.suspects.sum(it => it.chance)
  claim result.path == :diagnose and result.weighted_cost() == path_cost(situation, :diagnose)
  claim result.outcomes.size == situation.suspects.size
  claim every id, suspect in situation.suspects {
    result.outcomes[id].ending == ending_at(situation, suspect.bill)
      and result.outcomes[id].weight == suspect.chance * 100
      and result.outcomes[id].cost == call_cost(situation, suspect.bill)
  }

  outcomes = situation.suspects.map(it => visit(situation, it.bill, it.chance * 100))
  Plan { path: :diagnose, outcomes }
}

// The owner buys one fault's part and fits it. That voids any warranty.
pub fn try_part(situation: Situation, fault: Int, price: Price, fallback: Fallback) -> Plan {
  claim result.outcomes.sum(it => it.weight) == 100 * situation.suspects.sum(it => it.chance)
  claim result.path == :try_part(fault, price, fallback)
  claim result.weighted_cost() == path_cost(situation, result.path)
  claim result.weight_of(:fixed_by_owner) == cured_weight(situation, fault)

  // The technician repairs the faults whose full bill is within the limit, unless she's cured one.
  spec spared = match situation.suspects.get(fault) {
    some(suspect) => repaired_weight(situation, fallback, suspect, situation.success)
    none => 0
  }

  claim result.weight_of(:repaired)
    == situation.suspects.sum(it => repaired_weight(situation, fallback, it, 100)) - spared

  // However it ends, she never gets the part's price back.
  claim every outcome in result.outcomes {
    outcome.cost >= price + min(situation.futures.keep, situation.futures.replace)
  }

  var outcomes = List<Outcome>()
  for id, suspect in situation.suspects {
    spec done = situation.suspects[..id]

    invariant outcomes.sum(it => it.weight * it.cost)
      == done.sum(it => it.chance * 100 * (price + fallback_cost(situation, fallback, it)))
        - if fault < id { saved_by_cure(situation, fault, fallback) } else { 0 }
    invariant outcomes.filter(it => it.ending == :fixed_by_owner).sum(it => it.weight)
      == if fault < id { cured_weight(situation, fault) } else { 0 }
    invariant outcomes.filter(it => it.ending == :repaired).sum(it => it.weight)
      == done.sum(it => repaired_weight(situation, fallback, it, 100))
        - if fault < id { spared } else { 0 }

    cured = if id == fault { suspect.chance * situation.success } else { 0 }
    if cured > 0 {
      cost = price + situation.futures.keep
      outcomes.push(Outcome { ending: :fixed_by_owner, weight: cured, cost })
    }

    weight = suspect.chance * 100 - cured
    afterward = match fallback {
      :replace => Outcome { ending: :replaced, weight, cost: situation.futures.replace }
      :diagnose => visit(situation, suspect.full_bill, weight)
    }

    outcomes.push(Outcome { ..afterward, cost: price + afterward.cost })
  }

  Plan { path: :try_part(fault, price, fallback), outcomes }
}

// The owner pays the fee, hears the bill, and then does what the page would advise for that quote.
fn visit(situation: Situation, bill: Price, weight: Weight) -> Outcome {
  claim result.cost == call_cost(situation, bill) and result.weight == weight
  claim result.ending == ending_at(situation, bill)

  // Whatever the technician finds, she loses no more than the fee by having asked.
  claim result.cost <= situation.fee.amount + situation.futures.replace

  // And she never gets the fee back, even if it's credited.
  claim result.cost >= situation.fee.amount + min(situation.futures.keep, situation.futures.replace)

  (fee, futures) = (situation.fee, situation.futures)
  choice = quote.judge(bill, fee, futures, none)
  Outcome {
    ending: if choice == :repair { :repaired } else { :replaced },
    weight,
    cost: fee.amount + quote.cost_of(choice, bill, fee, futures),
  }
}
