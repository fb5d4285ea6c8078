// What the years of the stay cost, with the old machine mended or with a new one.
import ./answers { Answers }
import ./money { divide_rounded }
import ./quote { Choice, Futures }

// The cents spent on new machines and on electricity, and those got back on moving out.
pub data Ledger { machines: Int, power: Int, resale: Int }

pub fn Ledger.spent(self) -> Int { @machines + @power }
pub fn Ledger.total(self) -> Int { @spent() - @resale }

pub fn futures(answers: Answers) -> Futures {
  Futures {
    keep: ledger(:repair, answers, answers.stay).total(),
    replace: ledger(:replace, answers, answers.stay).total(),
  }
}

// What follows a choice over its first `years`, apart from the bill for the repair itself.
pub fn ledger(choice: Choice, answers: Answers, years: Int) -> Ledger {
  match choice {
    :repair => average(lifespans(answers).map(life => with_old_machine(answers, life, years * 12)))
    :replace => with_new_machine(answers, years * 12)
  }
}

// How long the old machine should last once it's mended. A year of age takes off only ten months,
// since a machine that has lasted is likely a good one. Each earlier repair takes off a tenth.
pub fn months_left(answers: Answers) -> Int {
  by_age = max(new_life(answers) - 10 * answers.age, 12)
  divide_rounded(by_age * (10 - answers.was_repaired.count(was => was)), 10)
}

// Nobody knows when it will die, so costs are averaged over eleven lifespans, in months. They run
// from half of the expected one to one and a half times it.
pub fn lifespans(answers: Answers) -> List<Int> {
  expected = months_left(answers)
  List.filled_by(11, step => divide_rounded(expected * (5 + step), 10))
}

// A machine uses 4% more electricity than today's model for each year of its age today.
pub fn yearly_power(answers: Answers, age: Int) -> Int {
  divide_rounded(answers.appliance.sheet().kwh_a_year * answers.tariff * (100 + 4 * age), 100)
}

fn with_new_machine(answers: Answers, months: Int) -> Ledger {
  life = new_life(answers)

  // If the stay outlasts this machine too, the next is charged just for the months that it's used.
  successor = divide_rounded(answers.price * max(months - life, 0), life)
  Ledger {
    machines: answers.price + successor,
    power: divide_rounded(yearly_power(answers, 0) * months, 12),
    resale: resale(answers, max(life - months, 0)),
  }
}

fn with_old_machine(answers: Answers, life: Int, months: Int) -> Ledger {
  power = divide_rounded(yearly_power(answers, answers.age) * min(life, months), 12)
  if life >= months {
    return Ledger { machines: 0, power, resale: resale(answers, life - months) }
  }

  afterward = with_new_machine(answers, months - life)
  Ledger { ..afterward, power: power + afterward.power }
}

fn resale(answers: Answers, unused_months: Int) -> Int {
  divide_rounded(answers.price * unused_months * answers.parting.recovered, new_life(answers) * 100)
}

fn new_life(answers: Answers) -> Int { answers.appliance.sheet().life_years * 12 }

fn average(ledgers: [Ledger]) -> Ledger {
  Ledger {
    machines: divide_rounded(ledgers.sum(it => it.machines), ledgers.size),
    power: divide_rounded(ledgers.sum(it => it.power), ledgers.size),
    resale: divide_rounded(ledgers.sum(it => it.resale), ledgers.size),
  }
}
