// How the answers shift the odds among the faults, by Bayes' rule.
import ./answers { Age, Answers, Reply }
import ./catalog { Cause, Fault, FaultId, InTen, fault_count }

// Odds are in tenths of a percent. The page shows them just so, and costs are worked out from them.
pub const certain = 1000

pub type Chance = Int where 0 <= it <= certain

type Percentage = Decimal(1)

// The chance of each fault, in the order of the sheet.
pub fn chances(answers: Answers) -> List<Chance> {
  claim result.size == fault_count and result.sum() == certain
  claim never panics
  claim terminates
  claim if answers.is_fee_paid and answers.finding is some(found) { result[found] == certain }

  if answers.known_fault() is some(found) {
    var known: List<Chance> = List.filled(fault_count, 0)
    known[found] = certain
    return known
  }

  faults = answers.appliance.sheet().faults
  in_proportion(List.filled_by(fault_count, id => weight(faults[id], id, answers)))
}

// Turns weights into chances that add up to exactly 100%.
pub fn in_proportion(weights: [Int]) -> List<Chance> {
  require weights.all(weight => weight >= 0) and weights.any(weight => weight > 0)
  claim result.size == weights.size and result.sum() == certain
  claim never panics
  claim terminates

  shares = Percentage.units(certain).split_by_weights(weights) else panic("nothing has any weight")
  shares.map(share => Chance(share.units))
}

// Only the ratios between weights matter, so each factor has whatever scale keeps it whole.
fn weight(fault: Fault, id: FaultId, answers: Answers) -> Int {
  // Nothing but a finding rules a fault out.
  claim result > 0

  var product = fault.share * age_factor(fault.cause, answers.age)
  product *= history_factor(fault.cause, answers.was_repaired[id])
  product *= warranty_factor(fault.cause, answers.warranty != :expired)
  for symptom, reply in answers.replies { product *= reply_factor(reply, fault.signs[symptom]) }

  // If a new part didn't help, its fault is still possible, since it may have been badly fitted.
  product * if answers.tried == id { 100 - answers.skill.success } else { 100 }
}

// The three are equal at six years, which is the age that the sheets' shares are for.
fn age_factor(cause: Cause, age: Age) -> Int {
  match cause {
    :blockage => 20
    :electrics => 14 + age
    :wear => 2 + 3 * age
  }
}

// A blockage tends to come back, but any other part that was replaced is newer than the rest.
table history_factor(cause: Cause, was_repaired: Bool) -> Int {
  _         | false => 2
  :blockage | true  => 4
  _         | true  => 1
}

// What fails under warranty is often a flaw from the factory, and those are mostly electrical.
table warranty_factor(cause: Cause, is_covered: Bool) -> Int {
  :electrics | true => 3
  _          | _    => 2
}

fn reply_factor(reply: Reply, sign: InTen) -> Int {
  match reply {
    :yes => sign
    :no => 10 - sign
    :unsure => 1
  }
}
