// What the years of the stay cost, with the old machine mended or with a new one.
import ./answers { Age, Answers, max_stay }
import ./lifespan { Lifespan, Months, lifespan_count, whole }
import ./money { divide_rounded }

// A cost in cents over the whole stay. It's below zero if the machine is worth more at the end
// than was spent on it.
pub type Cost = Int where -100_000_000 <= it <= 100_000_000

// What the stay costs with the old machine working again, and with a new one bought today.
pub data Futures { keep: Cost, replace: Cost }

// What becomes of the machine.
pub type Fate = repair | replace

// No stay uses up more of the dearest machines than this, and its electricity costs less.
pub type Outlay = Int where 0 <= it <= lifespan.max_machines * money.max_price

// A part of the stay.
pub type Years = Int where 0 <= it <= max_stay

// The cents spent on new machines and on electricity, and those got back on moving out.
pub data Ledger { machines: Outlay, power: Outlay, resale: Outlay }

pub fn Ledger.spent(self) -> Int { @machines + @power }
pub fn Ledger.total(self) -> Int { @spent() - @resale }

pub fn futures(answers: Answers) -> Futures {
  claim never panics
  claim terminates

  Futures {
    keep: ledger(:repair, answers, answers.stay).total(),
    replace: ledger(:replace, answers, answers.stay).total(),
  }
}

// What follows a repair or a replacement over its first `years`, apart from the repair's bill.
pub fn ledger(fate: Fate, answers: Answers, years: Years) -> Ledger {
  match fate {
    :repair => average(lifespans(answers).map(life => with_old_machine(answers, life, years * 12)))
    :replace => with_new_machine(answers, years * 12)
  }
}

// How long the old machine should last once it's mended. A year of age takes off only ten months,
// since a machine that has lasted is likely a good one. Each earlier repair takes off a tenth.
pub fn months_left(answers: Answers) -> Int {
  // A mended machine has some life left, but no more than a new one.
  claim 0 < result <= lifespan.when_new(answers.appliance)

  by_age = max(lifespan.when_new(answers.appliance) - 10 * answers.age, 12)
  divide_rounded(by_age * (10 - answers.was_repaired.count(was => was)), 10)
}

pub fn lifespans(answers: Answers) -> List<Lifespan> { lifespan.around(months_left(answers)) }

// A machine uses 4% more electricity than today's model for each year of its age today.
pub fn yearly_power(answers: Answers, age: Age) -> Int {
  divide_rounded(answers.appliance.sheet().kwh_a_year * answers.tariff * (100 + 4 * age), 100)
}

fn with_new_machine(answers: Answers, months: Months) -> Ledger {
  expected = lifespan.succession(answers.appliance, months)
  Ledger {
    machines: divide_rounded(answers.price * expected.machines, whole),
    power: divide_rounded(yearly_power(answers, 0) * months, 12),
    resale: resale(answers, expected.unused_months),
  }
}

fn with_old_machine(answers: Answers, life: Lifespan, months: Months) -> Ledger {
  power = divide_rounded(yearly_power(answers, answers.age) * min(life, months), 12)
  if life >= months {
    return Ledger { machines: 0, power, resale: resale(answers, (life - months) * whole) }
  }

  afterward = with_new_machine(answers, months - life)
  Ledger { ..afterward, power: power + afterward.power }
}

// `unused_months` is times `whole`.
fn resale(answers: Answers, unused_months: Int) -> Outlay {
  recovered = answers.price * unused_months * answers.parting.recovered
  divide_rounded(recovered, lifespan.when_new(answers.appliance) * whole * 100)
}

fn average(ledgers: [Ledger]) -> Ledger {
  require ledgers.size == lifespan_count

  Ledger {
    machines: divide_rounded(ledgers.sum(it => it.machines), ledgers.size),
    power: divide_rounded(ledgers.sum(it => it.power), ledgers.size),
    resale: divide_rounded(ledgers.sum(it => it.resale), ledgers.size),
  }
}
