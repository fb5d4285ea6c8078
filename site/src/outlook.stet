// What the years of the stay cost, with the old machine mended or with a new one.
import ./answers { Age, Answers, max_stay }
import ./money { divide_rounded }
import ./quote { Choice, Futures }

const lifespan_count = 11

// No stay uses up more than two of the dearest machines, and its electricity costs less than that.
pub type Outlay = Int where 0 <= it <= 2 * money.max_price

// A part of the stay.
pub type Years = Int where 0 <= it <= max_stay
type Months = Int where 0 <= it <= max_stay * 12

// The months that a machine may last, which is half as much again as any sheet allows.
pub type Lifespan = Int where 0 <= it <= 360

// The cents spent on new machines and on electricity, and those got back on moving out.
pub data Ledger { machines: Outlay, power: Outlay, resale: Outlay }

pub fn Ledger.spent(self) -> Int { @machines + @power }
pub fn Ledger.total(self) -> Int { @spent() - @resale }

pub fn futures(answers: Answers) -> Futures {
  claim never panics
  claim terminates

  Futures {
    keep: ledger(:repair, answers, answers.stay).total(),
    replace: ledger(:replace, answers, answers.stay).total(),
  }
}

// What follows a choice over its first `years`, apart from the bill for the repair itself.
pub fn ledger(choice: Choice, answers: Answers, years: Years) -> Ledger {
  match choice {
    :repair => average(lifespans(answers).map(life => with_old_machine(answers, life, years * 12)))
    :replace => with_new_machine(answers, years * 12)
  }
}

// How long the old machine should last once it's mended. A year of age takes off only ten months,
// since a machine that has lasted is likely a good one. Each earlier repair takes off a tenth.
pub fn months_left(answers: Answers) -> Int {
  // A mended machine has some life left, but no more than a new one.
  claim 0 < result <= new_life(answers)

  by_age = max(new_life(answers) - 10 * answers.age, 12)
  divide_rounded(by_age * (10 - answers.was_repaired.count(was => was)), 10)
}

// Nobody knows when it will die, so costs are averaged over eleven lifespans, in months. They run
// from half of the expected one to one and a half times it.
pub fn lifespans(answers: Answers) -> List<Lifespan> {
  expected = months_left(answers)
  List.filled_by(lifespan_count, step => divide_rounded(expected * (5 + step), 10))
}

// A machine uses 4% more electricity than today's model for each year of its age today.
pub fn yearly_power(answers: Answers, age: Age) -> Int {
  divide_rounded(answers.appliance.sheet().kwh_a_year * answers.tariff * (100 + 4 * age), 100)
}

fn with_new_machine(answers: Answers, months: Months) -> Ledger {
  life = new_life(answers)

  // If the stay outlasts this machine too, the next is charged just for the months that it's used.
  successor = divide_rounded(answers.price * max(months - life, 0), life)
  Ledger {
    machines: answers.price + successor,
    power: divide_rounded(yearly_power(answers, 0) * months, 12),
    resale: resale(answers, max(life - months, 0)),
  }
}

fn with_old_machine(answers: Answers, life: Lifespan, months: Months) -> Ledger {
  power = divide_rounded(yearly_power(answers, answers.age) * min(life, months), 12)
  if life >= months {
    return Ledger { machines: 0, power, resale: resale(answers, life - months) }
  }

  afterward = with_new_machine(answers, months - life)
  Ledger { ..afterward, power: power + afterward.power }
}

fn resale(answers: Answers, unused_months: Lifespan) -> Outlay {
  divide_rounded(answers.price * unused_months * answers.parting.recovered, new_life(answers) * 100)
}

fn new_life(answers: Answers) -> Int { answers.appliance.sheet().life_years * 12 }

fn average(ledgers: [Ledger]) -> Ledger {
  require ledgers.size == lifespan_count

  Ledger {
    machines: divide_rounded(ledgers.sum(it => it.machines), ledgers.size),
    power: divide_rounded(ledgers.sum(it => it.power), ledgers.size),
    resale: divide_rounded(ledgers.sum(it => it.resale), ledgers.size),
  }
}
