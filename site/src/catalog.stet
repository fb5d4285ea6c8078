// The shape of the made-up fault tables. Their figures are in sheets.stet.
import ./money { Price }
import ./sheets

pub const fault_count = 6
pub const symptom_count = 6

pub type FaultId = Int where 0 <= it < fault_count

// A blockage can happen at any age, wear builds up over the years, and electrics are in between.
pub type Cause = blockage | wear | electrics

// How many times in ten a fault shows a symptom. It's never 0 or 10, since people misjudge what
// they see, and one answer shouldn't be able to rule a fault out.
pub type InTen = Int where 1 <= it <= 9

pub type Dollars = Int where 0 <= it <= 999

pub data Fault {
  name: Text,
  cause: Cause,
  // Of a hundred breakdowns, how many are this one, before anything is known.
  share: Int where 1 <= it <= 100,
  part: Dollars,
  labor: Dollars,
  // Whether the owner could fit the part with a screwdriver.
  is_easy: Bool = false,
  // These are in the order of the sheet's symptoms.
  signs: [InTen; symptom_count],
}

pub data Symptom { name: Text, question: Text }

pub data Sheet {
  price: Price,
  life_years: Int where 10 <= it <= 20,
  kwh_a_year: Int where 1 <= it <= 999,
  symptoms: [Symptom; symptom_count],
  faults: [Fault; fault_count],
}

pub table Appliance | label: Str   | noun: Str {
  washer            | "Washer"     | "washing machine"
  dryer             | "Dryer"      | "dryer"
  dishwasher        | "Dishwasher" | "dishwasher"
  fridge            | "Fridge"     | "fridge"
}

pub fn Appliance.sheet(self) -> Sheet {
  match self {
    :washer => sheets.washer
    :dryer => sheets.dryer
    :dishwasher => sheets.dishwasher
    :fridge => sheets.fridge
  }
}
