// All that the owner has told the page about one machine.
import ./catalog { Appliance, FaultId, fault_count, symptom_count }
import ./money { Cents, Price }

pub const max_age = 30
pub const max_stay = 20
pub const max_tariff = 80

pub type Age = Int where 0 <= it <= max_age
pub type Stay = Int where 1 <= it <= max_stay

// The price of electricity, in cents for a kilowatt-hour.
pub type Tariff = Int where 0 <= it <= max_tariff
pub type Percent = Int where 0 <= it <= 100

pub table Reply | label: Str {
  yes           | "Yes"
  no            | "No"
  unsure        | "Not sure"
}

pub table Warranty | label: Str {
  expired          | "None"
  parts            | "Parts only"
  full             | "Parts and labor"
}

// `success` is how often the right part cures the fault when the owner fits it. Someone who'd
// rather not is offered no part, but counts as a beginner for one that she has already tried.
pub table Skill | label: Str     | success: Percent {
  unwilling     | "Rather not"   | 70
  beginner      | "With a video" | 70
  handy         | "I'm handy"    | 90
}

// `recovered` is how much of a machine's unused life the owner gets back on moving out.
pub table Parting | label: Str      | recovered: Percent {
  leave           | "Leave it"      | 0
  sell            | "Sell it"       | 50
  bring           | "Take it along" | 100
}

pub data Answers {
  appliance: Appliance,
  age: Age = 6,
  replies: [Reply; symptom_count] = [:unsure; symptom_count],
  was_repaired: [Bool; fault_count] = [false; fault_count],
  warranty: Warranty = :expired,
  skill: Skill = :beginner,
  stay: Stay = 5,
  parting: Parting = :sell,
  price: Price,
  tariff: Tariff = 18,
  fee: Price = 89_00,
  is_fee_credited: Bool = true,
  // The fault whose part the owner has already fitted, to no avail.
  tried: FaultId? = none,
  is_fee_paid: Bool = false,
  quote: Cents? = none,
  // The fault that the technician named.
  finding: FaultId? = none,
  // What that fault's part really costs, if she has said.
  part_price: Price? = none,
  // The whole bill that another repairer would charge for the job.
  other_price: Cents? = none,
}

pub fn Answers.new(appliance: Appliance) -> Answers {
  Answers { appliance, price: appliance.sheet().price }
}

// Fitting a part oneself voids the warranty.
pub fn Answers.valid_warranty(self) -> Warranty {
  if @tried is none { @warranty } else { :expired }
}

// A finding is kept while "Nobody has looked yet" is chosen, but doesn't count.
pub fn Answers.known_fault(self) -> FaultId? {
  if @is_fee_paid { @finding } else { none }
}

// Nor does another repairer's price.
pub fn Answers.known_other_price(self) -> Cents? {
  if @is_fee_paid { @other_price } else { none }
}

// A price that was typed for one part or job mustn't be taken for another's.
pub fn Answers.after_finding(self, finding: FaultId?) -> Answers {
  claim result
    == Answers { ..self, finding, part_price: result.part_price, other_price: result.other_price }
  claim if finding == @finding {
    result == self
  } else {
    result.part_price is none and result.other_price is none
  }

  if finding == @finding { return self }
  Answers { ..self, finding, part_price: none, other_price: none }
}

// She has fitted the part that was found, and it didn't help. The quote, its credit and the other
// repairer's price have lapsed.
pub fn Answers.after_failed_fitting(self) -> Answers {
  Answers { ..self, tried: @finding, quote: none, is_fee_credited: false, other_price: none }
}
