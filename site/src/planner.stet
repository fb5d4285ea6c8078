// Works out each path's plan, by following every fault to its end.
import ./money { Price }
import ./plans { Ending, Fallback, Outcome, Plan, Weight, ending_of, whole_weight }
import ./situation { Situation, Suspect }
import ./specs/path_costs { call_cost, fallback_cost, own_fault_saving, path_cost }
import ./specs/path_endings { call_weight, fallback_weight, own_fault_weight }

pub fn replace_now(situation: Situation) -> Plan {
  claim result.path == :replace and result.weighted_cost() == path_cost(situation, :replace)
  claim result.weight_of(:replaced) == whole_weight
  claim result.expected_cost() == situation.futures.replace

  only = Outcome { ending: :replaced, weight: whole_weight, cost: situation.futures.replace }
  Plan { path: :replace, outcomes: [only] }
}

pub fn diagnose(situation: Situation) -> Plan {
  // No chance is dropped or counted twice.
  claim result.outcomes.sum(it => it.weight) == 100 * situation.suspects.sum(it => it.chance)
  claim result.path == :diagnose and result.weighted_cost() == path_cost(situation, :diagnose)
  claim result.outcomes.size == situation.suspects.size
  claim every id, suspect in situation.suspects {
    result.outcomes[id].weight == suspect.chance * 100
      and result.outcomes[id].cost == call_cost(situation, suspect)
      and every ending: Ending {
        result.outcomes[id].weight_of(ending)
          == call_weight(situation, suspect, suspect.chance * 100, ending)
      }
  }

  outcomes = situation.suspects.map(it => visit(situation, it, it.chance * 100))
  Plan { path: :diagnose, outcomes }
}

// The owner buys one fault's part and fits it. That voids any warranty.
pub fn try_part(situation: Situation, fault: Int, price: Price, fallback: Fallback) -> Plan {
  claim result.outcomes.sum(it => it.weight) == 100 * situation.suspects.sum(it => it.chance)
  claim result.path == :try_part(fault, price, fallback)
  claim result.weighted_cost() == path_cost(situation, result.path)
  claim every ending: Ending {
    result.weight_of(ending)
      == situation.suspects.sum(
        it => fallback_weight(situation, fallback, it, it.chance * 100, ending)
      ) + own_fault_weight(situation, fault, fallback, ending)
  }

  // However it ends, she never gets the part's price back.
  claim every outcome in result.outcomes {
    outcome.cost >= price + min(situation.futures.keep, situation.futures.replace)
  }

  var outcomes =
    situation.suspects.map(it => fall_back(situation, price, fallback, it, it.chance * 100))

  // The sums are first proved as if the part cured nothing, and then corrected for its own fault.
  spec all_failed = outcomes
  prove all_failed.sum(it => it.weight * it.cost) == situation.suspects.sum(
    it => it.chance * 100 * (price + fallback_cost(situation, fallback, it))
  )
  prove every ending: Ending {
    all_failed.sum(it => it.weight_of(ending)) == situation.suspects.sum(
      it => fallback_weight(situation, fallback, it, it.chance * 100, ending)
    )
  }

  if situation.suspects.get(fault) is some(own) {
    // The part may cure its own fault, and isn't fitted again if it doesn't.
    cured = own.chance * situation.success
    tried = Suspect { ..own, part_to_fit: none }
    outcomes[fault] = fall_back(situation, price, fallback, tried, own.chance * 100 - cured)
    cost = price + situation.futures.keep
    outcomes.insert(fault, Outcome { ending: :fixed_by_owner, weight: cured, cost })

    prove outcomes.sum(it => it.weight * it.cost)
      == all_failed.sum(it => it.weight * it.cost)
        - all_failed[fault].weight * all_failed[fault].cost
        + cured * cost
        + outcomes[fault + 1].weight * outcomes[fault + 1].cost
    prove all_failed[fault].weight * all_failed[fault].cost
        - cured * cost
        - outcomes[fault + 1].weight * outcomes[fault + 1].cost
      == own_fault_saving(situation, fault, fallback)
    prove every ending: Ending {
      outcomes.sum(it => it.weight_of(ending))
        == all_failed.sum(it => it.weight_of(ending))
          + own_fault_weight(situation, fault, fallback, ending)
    }
  }

  Plan { path: :try_part(fault, price, fallback), outcomes }
}

// The owner has spent `price` on a part that didn't help.
fn fall_back(
  situation: Situation,
  price: Price,
  fallback: Fallback,
  suspect: Suspect,
  weight: Weight,
) -> Outcome {
  claim result.cost == price + fallback_cost(situation, fallback, suspect)
    and result.weight == weight
  claim every ending: Ending {
    result.weight_of(ending) == fallback_weight(situation, fallback, suspect, weight, ending)
  }

  afterward = match fallback {
    :replace => Outcome { ending: :replaced, weight, cost: situation.futures.replace }
    :diagnose =>
      visit(situation, Suspect { ..suspect, usual_bill: suspect.bill_without_warranty }, weight)
  }

  Outcome { ..afterward, cost: price + afterward.cost }
}

// The owner pays the fee, hears the bill, and then does what the page would advise for that quote.
fn visit(situation: Situation, suspect: Suspect, weight: Weight) -> Outcome {
  claim result.cost == call_cost(situation, suspect) and result.weight == weight
  claim every ending: Ending {
    result.weight_of(ending) == call_weight(situation, suspect, weight, ending)
  }

  // Whatever the technician finds, she loses no more than the fee by having asked.
  claim result.cost <= situation.fee.amount + situation.futures.replace

  // And she never gets the fee back, even if it's credited.
  claim result.cost >= situation.fee.amount + min(situation.futures.keep, situation.futures.replace)

  terms = situation.terms(suspect)
  choice = terms.judge(suspect.usual_bill)
  cost = terms.fee.amount + terms.cost_of(choice, suspect.usual_bill)
  match choice {
    :repair => Outcome { ending: :repaired, weight, cost }
    :replace => Outcome { ending: :replaced, weight, cost }
    :fit(fitting) => Outcome { ending: ending_of(fitting.fallback), weight, cost, fitting }
    :elsewhere(_) => never  // A plan doesn't count on another repairer, so its terms have none.
  }
}
