// How a plan's expected cost is spread over the years.
import ./answers { Answers }
import ./money
import ./outlook { Fate, Years }
import ./plans { Plan, whole_weight }

// What's been spent today, then by the end of each year, and last after moving out.
pub fn running_totals(plan: Plan, answers: Answers) -> List<Int> {
  claim never panics
  claim terminates

  // The chart ends at the cost that's on the path's card.
  claim result.size == answers.stay + 2 and result.last() == plan.expected_cost()

  replaced = plan.weight_of(:replaced)
  by_year = List.filled_by(answers.stay + 1, year => {
    to_come = replaced * still_to_come(:replace, answers, year)
      + (whole_weight - replaced) * still_to_come(:repair, answers, year)
    money.divide_rounded(plan.weighted_cost() - to_come, whole_weight)
  })

  by_year + [plan.expected_cost()]
}

fn still_to_come(fate: Fate, answers: Answers, year: Years) -> Int {
  claim result.abs() <= money.max_cents

  outlook.ledger(fate, answers, answers.stay).total() - outlook.ledger(fate, answers, year).spent()
}

// A scale of round amounts that takes in zero and all of some others.
pub data Axis { low: Int, high: Int, step: Int }

pub fn Axis.around(amounts: [Int]) -> Axis {
  least = min(amounts.min() else 0, 0)
  most = max(amounts.max() else 0, 1)
  step = round_step((most - least).ceil_div(6))
  Axis { low: least.floor_div(step) * step, high: most.ceil_div(step) * step, step }
}

pub fn Axis.ticks(self) -> List<Int> {
  List.filled_by((@high - @low) / @step + 1, i => @low + i * @step)
}

// How far down from the top an amount is, as a percentage.
pub fn Axis.depth(self, amount: Int) -> F64 { F64(@high - amount) * 100.0 / F64(@high - @low) }

// The first of $1, $2, $5, $10, $20 and so on that's large enough.
fn round_step(at_least: Int) -> Int {
  var unit = 100
  while 5 * unit < at_least { unit *= 10 }
  [unit, 2 * unit].first_where(step => step >= at_least) else (5 * unit)
}
