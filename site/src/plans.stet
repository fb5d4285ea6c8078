// The paths that the owner can take, and the ways that each can end.
import ./answers { Percent }
import ./catalog { fault_count }
import ./money { Price, divide_rounded }
import ./odds { Chance }
import ./quote { Fee, Futures }

// A fault, as far as money goes.
pub data Suspect {
  chance: Chance,
  // What a technician would charge, and what they would if the warranty were void.
  bill: Price,
  full_bill: Price,
  // The price of the part, if the owner could try it.
  part: Price?,
}

pub type Suspects = List<Suspect> where it.size <= fault_count
pub data Situation { suspects: Suspects, success: Percent, fee: Fee, futures: Futures }

// What the owner does if the part doesn't help.
pub type Fallback = replace | diagnose
pub type Path = replace | try_part(fault: Int, price: Price, fallback: Fallback) | diagnose

pub type Ending = fixed_by_owner | repaired | replaced

// An outcome's weight is a fault's chance times a percentage, so that none has to be rounded.
pub const whole_weight = odds.certain * 100

pub type Weight = Int where 0 <= it <= whole_weight

// A part, a fee, a bill and the stay together. The bounds show that no sum can overflow.
pub type Total = Int where -money.max_cents <= it <= money.max_cents

pub data Outcome { ending: Ending, weight: Weight, cost: Total }
pub data Plan { path: Path, outcomes: List<Outcome> } where outcomes.size <= 2 * fault_count

// Plans are compared by this, which is the expected cost before it's divided and rounded.
pub fn Plan.weighted_cost(self) -> Int {
  claim never panics
  claim terminates

  @outcomes.sum(it => it.weight * it.cost)
}

pub fn Plan.expected_cost(self) -> Int { divide_rounded(@weighted_cost(), whole_weight) }

// The outcomes that end alike, with their average cost.
pub data Branch { key ending: Ending, chance: Chance, cost: Int }

pub fn Plan.weight_of(self, ending: Ending) -> Int {
  claim never panics
  claim every outcome in @outcomes { outcome.ending != ending or outcome.weight <= result }

  @outcomes.filter(it => it.ending == ending).sum(it => it.weight)
}

pub fn Plan.branches(self) -> List<Branch> {
  require @outcomes.any(it => it.weight > 0)
  claim never panics
  claim terminates
  claim result.sum(it => it.chance) == odds.certain

  endings = Ending.all.filter(ending => @weight_of(ending) > 0)
  prove every outcome in @outcomes { @weight_of(outcome.ending) >= outcome.weight }
  prove endings.size > 0
  weights = endings.map(ending => @weight_of(ending))
  prove weights[0] > 0
  chances = odds.in_proportion(weights)
  List.filled_by(endings.size, i => {
    ending = endings[i]
    weighted = @outcomes.filter(it => it.ending == ending).sum(it => it.weight * it.cost)
    Branch { ending, chance: chances[i], cost: divide_rounded(weighted, weights[i]) }
  })
}

pub fn replace_now(situation: Situation) -> Plan {
  claim result.expected_cost() == situation.futures.replace

  only = Outcome { ending: :replaced, weight: whole_weight, cost: situation.futures.replace }
  Plan { path: :replace, outcomes: [only] }
}

pub fn diagnose(situation: Situation) -> Plan {
  // No chance is dropped or counted twice.
  claim result.outcomes.sum(it => it.weight) == 100 * situation.suspects.sum(it => it.chance)

  outcomes = situation.suspects.map(it => visit(situation, it.bill, it.chance * 100))
  Plan { path: :diagnose, outcomes }
}

// The owner buys one fault's part and fits it. That voids any warranty.
pub fn try_part(situation: Situation, fault: Int, price: Price, fallback: Fallback) -> Plan {
  claim result.outcomes.sum(it => it.weight) == 100 * situation.suspects.sum(it => it.chance)

  var outcomes = List<Outcome>()
  for id, suspect in situation.suspects {
    cured = if id == fault { suspect.chance * situation.success } else { 0 }
    if cured > 0 {
      cost = price + situation.futures.keep
      outcomes.push(Outcome { ending: :fixed_by_owner, weight: cured, cost })
    }

    weight = suspect.chance * 100 - cured
    afterward = match fallback {
      :replace => Outcome { ending: :replaced, weight, cost: situation.futures.replace }
      :diagnose => visit(situation, suspect.full_bill, weight)
    }

    outcomes.push(Outcome { ..afterward, cost: price + afterward.cost })
  }

  Plan { path: :try_part(fault, price, fallback), outcomes }
}

// The owner pays the fee, hears the bill, and then does what the page would advise for that quote.
fn visit(situation: Situation, bill: Price, weight: Weight) -> Outcome {
  // Whatever the technician finds, she loses no more than the fee by having asked.
  claim result.cost <= situation.fee.amount + situation.futures.replace

  // And she never gets the fee back, even if it's credited.
  claim result.cost >= situation.fee.amount + min(situation.futures.keep, situation.futures.replace)

  (fee, futures) = (situation.fee, situation.futures)
  choice = quote.judge(bill, fee, futures)
  Outcome {
    ending: if choice == :repair { :repaired } else { :replaced },
    weight,
    cost: fee.amount + quote.cost_of(choice, bill, fee, futures),
  }
}
