// The owner's position as odds and amounts, which is all that a plan needs to know of her answers.
import ./answers { Percent }
import ./catalog { fault_count }
import ./fitting { Fitting, OwnPart }
import ./money { Cents, Price }
import ./odds { Chance }
import ./outlook { Futures }
import ./quote { Fee, Terms }

// A fault, as far as money goes.
pub data Suspect {
  chance: Chance,
  // What a technician usually charges her, which is after any warranty.
  usual_bill: Price,
  bill_without_warranty: Price,
  // The price of the part, if she could try it on a guess.
  price_to_try: Price?,
  // The part, if she could fit it once a technician has named this fault.
  part_to_fit: OwnPart? = none,
}

pub type Suspects = List<Suspect> where it.size <= fault_count
pub data Situation { suspects: Suspects, success: Percent, fee: Fee, futures: Futures }

pub fn Situation.fitting(self, suspect: Suspect) -> Fitting? {
  Fitting(try suspect.part_to_fit, @success, @futures)
}

// What a quote is weighed against if this is the fault, and no other repairer has been asked.
pub fn Situation.terms(self, suspect: Suspect) -> Terms {
  Terms { fee: @fee, futures: @futures, fitting: @fitting(suspect), other_price: none }
}

// The highest quote to accept if this is the fault.
pub fn Situation.limit(self, suspect: Suspect) -> Cents? { @terms(suspect).limit() }
