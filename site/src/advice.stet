// Which path is the best bet, before anyone has been paid to look.
import ./answers { Answers, Warranty }
import ./catalog { Fault, fault_count }
import ./money { Price }
import ./odds
import ./outlook
import ./plans { Fallback, Plan, Situation, Suspect }
import ./quote { Fee }

// Only this file can make an Advice, and the page draws its paths from nothing else.
pub type Advice { pub readonly shown: List<Plan>, pub readonly best: Plan }
  claim @shown.has(@best)
  claim every plan in @shown { @best.weighted_cost() <= plan.weighted_cost() }
  // Rounding to the cent never makes another path look cheaper.
  claim every plan in @shown { @best.expected_cost() <= plan.expected_cost() }

// A tie goes to the earlier path, which is the lesser bother.
pub fn advise(situation: Situation) -> Advice {
  claim never panics
  claim terminates
  claim result.shown.has(plans.replace_now(situation))
  claim result.shown.has(plans.diagnose(situation))

  // Nobody is sent to buy a part or to pay a fee unless that beats just buying a new machine.
  claim result.best.path == :replace
    or result.best.weighted_cost() < situation.futures.replace * plans.whole_weight

  var shown: List<Plan> = [plans.replace_now(situation)]
  if best_part(situation) is some(plan) { shown.push(plan) }
  shown.push(plans.diagnose(situation))

  best = shown.min_by(plan => plan.weighted_cost()) else never
  Advice { shown, best }
}

// Of all the parts that the owner could try, and what she could do next, the cheapest.
fn best_part(situation: Situation) -> Plan? {
  var candidates = List<Plan>()
  for fault, suspect in situation.suspects {
    price = suspect.part else continue
    for fallback in Fallback.all {
      candidates.push(plans.try_part(situation, fault, price, fallback))
    }
  }

  candidates.min_by(plan => plan.weighted_cost())
}

// The most that a diagnosis is worth paying for, or none if even a free one isn't the best bet.
pub fn highest_fee(situation: Situation) -> Price? {
  claim match result {
    some(fee) =>
      is_worth(situation, fee) and (fee == money.max_price or not is_worth(situation, fee + 1))
    none => not is_worth(situation, 0)
  }

  if not is_worth(situation, 0) { return none }

  // A higher fee never makes a diagnosis more attractive, so we can search by halves.
  var worth = 0, too_dear = money.max_price + 1
  while too_dear - worth > 1 {
    middle = (worth + too_dear) / 2
    if is_worth(situation, middle) { worth = middle } else { too_dear = middle }
  }

  worth
}

fn is_worth(situation: Situation, amount: Price) -> Bool {
  advise(Situation { ..situation, fee: Fee { ..situation.fee, amount } }).best.path == :diagnose
}

pub fn situation_of(answers: Answers) -> Situation {
  claim never panics
  claim terminates

  faults = answers.appliance.sheet().faults
  chances = odds.chances(answers)

  // A plan allows for one part, so none is offered after the first has failed.
  would_try = answers.skill != :unwilling and answers.tried is none

  Situation {
    suspects: List.filled_by(fault_count, id => Suspect {
      chance: chances[id],
      bill: bill(faults[id], answers.valid_warranty()),
      full_bill: bill(faults[id], :expired),
      part: if would_try and faults[id].is_easy { faults[id].part * 100 } else { none },
    }),
    success: answers.skill.success,
    fee: Fee { amount: answers.fee, is_credited: answers.is_fee_credited },
    futures: outlook.futures(answers),
  }
}

fn bill(fault: Fault, warranty: Warranty) -> Price {
  match warranty {
    :expired => (fault.part + fault.labor) * 100
    :parts => fault.labor * 100
    :full => 0
  }
}
