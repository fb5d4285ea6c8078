// Which path is the best bet, before anyone has been paid to look.
import ./planner
import ./plans { Path, Plan }
import ./situation { Situation }
import ./specs/path_costs { path_cost }

// Only this file can make an Advice, and the page draws its paths from nothing else.
pub type Advice { pub readonly shown: List<Plan>, pub readonly best: Plan }
  claim @shown.has(@best) and @shown.count(plan => plan.path == @best.path) == 1
  claim every plan in @shown { @best.weighted_cost() <= plan.weighted_cost() }
  // Rounding to the cent never makes another path look cheaper.
  claim every plan in @shown { @best.expected_cost() <= plan.expected_cost() }

// The paths that the owner could take, whether or not they're shown.
pub spec fn is_open(situation: Situation, path: Path) -> Bool {
  :try_part(fault, price, _) = path else return true
  0 <= fault < situation.suspects.size and situation.suspects[fault].price_to_try == price
}

// The plan tries a part that's on offer, at that part's price and with its true cost.
pub spec fn tries_a_part(situation: Situation, plan: Plan) -> Bool {
  plan.path is :try_part(_, _, _)
    and is_open(situation, plan.path)
    and plan.weighted_cost() == path_cost(situation, plan.path)
    and plan.outcomes.sum(it => it.weight) == 100 * situation.suspects.sum(it => it.chance)
}

// No other part, and no other fallback, would cost less.
pub spec fn is_best_part(situation: Situation, plan: Plan) -> Bool {
  tries_a_part(situation, plan) and every other: Path {
    if other is :try_part(_, _, _) and is_open(situation, other) {
      path_cost(situation, plan.path) <= path_cost(situation, other)
    }
  }
}

// A tie goes to the earlier path, which is the lesser bother.
pub fn advise(situation: Situation) -> Advice {
  claim never panics
  claim terminates
  claim result.shown.has(planner.replace_now(situation))
  claim result.shown.has(planner.diagnose(situation))

  // If there's any part to try, the best one is shown between those two.
  claim if situation.suspects.any(it => it.price_to_try is not none) {
    result.shown.size == 3 and is_best_part(situation, result.shown[1])
  } else {
    result.shown.size == 2
  }

  // Each is shown at its true cost, and no path that's left out would be cheaper than the best.
  claim every plan in result.shown {
    is_open(situation, plan.path) and plan.weighted_cost() == path_cost(situation, plan.path)
  }

  claim every path: Path {
    if is_open(situation, path) {
      path_cost(situation, result.best.path) <= path_cost(situation, path)
    }
  }

  // A fee is paid first only if every other path costs more.
  claim every path: Path {
    if result.best.path == :diagnose and path != :diagnose and is_open(situation, path) {
      path_cost(situation, :diagnose) < path_cost(situation, path)
    }
  }

  // Nobody is sent to buy a part or to pay a fee unless that beats just buying a new machine.
  claim result.best.path == :replace
    or result.best.weighted_cost() < situation.futures.replace * plans.whole_weight

  var shown: List<Plan> = [planner.replace_now(situation)]
  if best_part(situation) is some(plan) { shown.push(plan) }
  shown.push(planner.diagnose(situation))

  best = shown.min_by(plan => plan.weighted_cost()) else never
  Advice { shown, best }
}

// Of all the parts that the owner could try, and what she could do next, the cheapest.
fn best_part(situation: Situation) -> Plan? {
  claim (result is not none) == situation.suspects.any(it => it.price_to_try is not none)
  claim if result is some(plan) { is_best_part(situation, plan) }

  var candidates = List<Plan>()
  for fault, suspect in situation.suspects {
    invariant every plan in candidates { tries_a_part(situation, plan) }
    invariant every path: Path {
      if path is :try_part(earlier, _, _) and earlier < fault and is_open(situation, path) {
        any plan in candidates { plan.path == path }
      }
    }

    price = suspect.price_to_try else continue
    candidates.push(planner.try_part(situation, fault, price, :replace))
    candidates.push(planner.try_part(situation, fault, price, :diagnose))
  }

  candidates.min_by(plan => plan.weighted_cost())
}
