// How likely each of a path's endings should be. These check planner.stet, so they must share no
// code with it. They do use each fault's limit, since a plan has to keep to what the page states.
import ../plans { Ending, Fallback }
import ../situation { Situation, Suspect }
import ./path_costs { refusal_cost, uncovered, unfittable }

// How much of a call's weight ends this way. The quote is accepted just when the bill is within the
// limit that the page states for that fault. Otherwise she fits the part, if that beats replacing.
pub spec fn call_weight(
  situation: Situation,
  suspect: Suspect,
  weight: Int,
  ending: Ending,
) -> Int {
  futures = situation.futures
  highest = situation.limit(suspect)
  is_accepted = highest is some(limit) and suspect.usual_bill <= limit
  is_fitted = not is_accepted and refusal_cost(situation, suspect) < futures.replace
  is_worth_later_bill =
    suspect.part_to_fit is some(part) and part.later_bill + futures.keep <= futures.replace
  is_repaired = is_accepted or (is_fitted and is_worth_later_bill)
  cured = if is_fitted { weight * situation.success / 100 } else { 0 }
  match ending {
    :fixed_by_owner => cured
    :repaired => if is_repaired { weight - cured } else { 0 }
    :replaced => if is_repaired { 0 } else { weight - cured }
  }
}

// The same, once a part hasn't helped.
pub spec fn fallback_weight(
  situation: Situation,
  fallback: Fallback,
  suspect: Suspect,
  weight: Int,
  ending: Ending,
) -> Int {
  match fallback {
    :replace => if ending == :replaced { weight } else { 0 }
    :diagnose => call_weight(situation, uncovered(suspect), weight, ending)
  }
}

// How much weight an ending gains by the part's being the right one for its own fault.
pub spec fn own_fault_weight(
  situation: Situation,
  fault: Int,
  fallback: Fallback,
  ending: Ending,
) -> Int {
  suspect = situation.suspects.get(fault) else return 0
  (weight, cured) = (suspect.chance * 100, suspect.chance * situation.success)
  (if ending == :fixed_by_owner { cured } else { 0 })
    + fallback_weight(situation, fallback, unfittable(suspect), weight - cured, ending)
    - fallback_weight(situation, fallback, suspect, weight, ending)
}
