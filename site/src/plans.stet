// The paths that the owner can take, and the ways that each can end.
import ./catalog { fault_count }
import ./fitting { Fitting }
import ./money { Price, Total, divide_rounded }
import ./odds { Chance }
import ./outlook { Fate }

// What the owner does if the part doesn't help.
pub type Fallback = replace | diagnose
pub type Path = replace | try_part(fault: Int, price: Price, fallback: Fallback) | diagnose

pub type Ending = fixed_by_owner | repaired | replaced

// An outcome's weight is a fault's chance times a percentage, so that none has to be rounded.
pub const whole_weight = odds.certain * 100

pub type Weight = Int where 0 <= it <= whole_weight

// A part may or may not cure a fault.
pub const max_outcomes = 2 * fault_count

// If she fits the part that a technician names, `cost` is what she expects before she does, and
// `ending` is what follows if it doesn't help.
pub data Outcome { ending: Ending, weight: Weight, cost: Total, fitting: Fitting? = none }

// How much of the outcome's weight ends this way.
pub fn Outcome.weight_of(self, ending: Ending) -> Weight {
  cured = @weight * (@fitting?.success else 0) / 100
  (if ending == :fixed_by_owner { cured } else { 0 })
    + if ending == @ending { @weight - cured } else { 0 }
}

fn Outcome.cost_if(self, ending: Ending) -> Int {
  fitting = @fitting else return @cost
  spent_before = @cost - fitting.cost
  spent_before + if ending == :fixed_by_owner { fitting.cost_if_cured } else { fitting.cost_if_not }
}

pub data Plan { path: Path, outcomes: List<Outcome> } where outcomes.size <= max_outcomes

// Plans are compared by this, which is the expected cost before it's divided and rounded.
pub fn Plan.weighted_cost(self) -> Int {
  claim never panics
  claim terminates
  claim result.abs() <= max_outcomes * whole_weight * money.max_cents

  @outcomes.sum(it => it.weight * it.cost)
}

pub fn Plan.expected_cost(self) -> Int {
  // It's right to the nearest cent.
  claim -whole_weight <= 2 * (@weighted_cost() - result * whole_weight) < whole_weight

  divide_rounded(@weighted_cost(), whole_weight)
}

// The outcomes that end alike, with their average cost.
pub data Branch { key ending: Ending, chance: Chance, cost: Int }

pub fn Plan.weight_of(self, ending: Ending) -> Int {
  claim never panics
  claim 0 <= result <= max_outcomes * whole_weight
  claim every outcome in @outcomes { outcome.weight_of(ending) <= result }

  @outcomes.sum(it => it.weight_of(ending))
}

pub fn Plan.branches(self) -> List<Branch> {
  require @outcomes.any(it => it.weight > 0)
  claim never panics
  claim terminates
  claim result.sum(it => it.chance) == odds.certain

  endings = Ending.all.filter(ending => @weight_of(ending) > 0)
  weights = endings.map(ending => @weight_of(ending))
  chances = odds.in_proportion(weights)
  List.filled_by(endings.size, i => {
    ending = endings[i]
    weighted = @outcomes.sum(it => it.weight_of(ending) * it.cost_if(ending))
    Branch { ending, chance: chances[i], cost: divide_rounded(weighted, weights[i]) }
  })
}

pub fn fitting_branches(fitting: Fitting) -> List<Branch> {
  claim result.sum(it => it.chance) == odds.certain

  cured = fitting.success * odds.certain / 100
  [
    Branch { ending: :fixed_by_owner, chance: cured, cost: fitting.cost_if_cured },
    Branch {
      ending: ending_of(fitting.fallback),
      chance: odds.certain - cured,
      cost: fitting.cost_if_not,
    },
  ]
}

pub fn ending_of(fate: Fate) -> Ending {
  if fate == :repair { :repaired } else { :replaced }
}
