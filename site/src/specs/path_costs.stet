// What each path should cost. These check planner.stet and quote.stet, so they must share no code
// with either, however alike they look.
import ../plans { Fallback, Path, whole_weight }
import ../situation { Situation, Suspect }

// What it costs to turn a quote down, by replacing or by fitting the part.
pub spec fn refusal_cost(situation: Situation, suspect: Suspect) -> Int {
  (keep, replace) = (situation.futures.keep, situation.futures.replace)
  part = suspect.part_to_fit else return replace
  if_not_cured = min(part.later_bill + keep, replace)
  afterward = situation.success * keep + (100 - situation.success) * if_not_cured
  min(replace, part.price + (afterward + 50).floor_div(100))
}

// What a call to the technician comes to in all, if the owner then does whatever is cheapest.
pub spec fn call_cost(situation: Situation, suspect: Suspect) -> Int {
  (fee, bill) = (situation.fee, suspect.usual_bill)
  paid_if_repaired = if fee.is_credited { max(fee.amount, bill) } else { fee.amount + bill }
  min(paid_if_repaired + situation.futures.keep, fee.amount + refusal_cost(situation, suspect))
}

// There's no warranty once a part has been tried.
pub spec fn uncovered(suspect: Suspect) -> Suspect {
  Suspect { ..suspect, usual_bill: suspect.bill_without_warranty }
}

// Nor is the same part fitted again.
pub spec fn unfittable(suspect: Suspect) -> Suspect { Suspect { ..suspect, part_to_fit: none } }

// What follows a part that didn't help.
pub spec fn fallback_cost(situation: Situation, fallback: Fallback, suspect: Suspect) -> Int {
  match fallback {
    :replace => situation.futures.replace
    :diagnose => call_cost(situation, uncovered(suspect))
  }
}

// A path's expected cost, times `whole_weight`.
pub spec fn path_cost(situation: Situation, path: Path) -> Int {
  suspects = situation.suspects
  match path {
    :replace => whole_weight * situation.futures.replace
    :diagnose => suspects.sum(it => it.chance * 100 * call_cost(situation, it))
    :try_part(fault, price, fallback) => suspects.sum(
      it => it.chance * 100 * (price + fallback_cost(situation, fallback, it))
    ) - own_fault_saving(situation, fault, fallback)
  }
}

// If it's the right part and is fitted well, the owner keeps the machine and skips the fallback. If
// it's fitted badly, she takes the fallback, and isn't offered that part again.
pub spec fn own_fault_saving(situation: Situation, fault: Int, fallback: Fallback) -> Int {
  suspect = situation.suspects.get(fault) else return 0
  cured = suspect.chance * situation.success
  not_cured = suspect.chance * 100 - cured
  suspect.chance * 100 * fallback_cost(situation, fallback, suspect)
    - cured * situation.futures.keep
    - not_cured * fallback_cost(situation, fallback, unfittable(suspect))
}
