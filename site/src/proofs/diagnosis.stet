// Why a diagnosis costs what the page will later advise.
part of report

// To the nearest cent, its card shows the fee, and then each fault's later cost by its odds.
pub proof fn a_diagnosis_costs_what_is_later_advised(answers: Answers) {
  require not answers.is_fee_paid

  spec exact =
    odds.certain * answers.fee + range_list(0, fault_count).sum(id => later_cost(answers, id))
  claim every card in Report(answers).cards {
    if card.subject is :plan(plan) and plan.path == :diagnose {
      -odds.certain <= 2 * (exact - odds.certain * card.cost) < odds.certain
    }
  }

  situation = situation_of(answers)
  prove every id in 0..fault_count {
    later_cost(answers, id)
      == situation.suspects[id].chance
        * (call_cost(situation, situation.suspects[id]) - answers.fee)
  } by {
    a_call_gets_the_later_advice(answers, id)
  }

  the_calls_add_up(situation, id => later_cost(answers, id), fault_count)
  the_card_rounds_the_diagnosis(answers)
}

// Naming a fault changes its odds, and nothing that its replies cost.
proof fn a_call_gets_the_later_advice(answers: Answers, fault: FaultId) {
  require not answers.is_fee_paid

  spec situation = situation_of(answers)
  spec suspect = situation.suspects[fault]
  claim later_cost(answers, fault) == suspect.chance * (call_cost(situation, suspect) - answers.fee)

  visited = with_usual_quote(answers, fault)
  prove situation_of(visited).futures == situation.futures
  prove fitting_of(visited) == situation.fitting(suspect)
  the_ribbon_is_on_the_best_reply(visited, suspect.usual_bill)
  prove situation.terms(suspect).cost_of(usual_reply(situation, suspect), suspect.usual_bill)
    == call_cost(situation, suspect) - answers.fee
}

proof fn the_ribbon_is_on_the_best_reply(answers: Answers, quoted: Cents) {
  require answers.is_fee_paid and answers.quote == quoted

  spec terms = terms_for(answers)
  claim Report(answers).cards.first_where(card => card.is_best)?.cost
    == terms.cost_of(terms.judge(quoted), quoted)
}

// The calls for the first `count` faults come to their share of the fee, and what's advised later.
proof fn the_calls_add_up(situation: Situation, later: fn(Int) -> Int, count: Int) {
  spec suspects = situation.suspects

  require 0 <= count <= suspects.size
  require every id in 0..count {
    later(id) == suspects[id].chance * (call_cost(situation, suspects[id]) - situation.fee.amount)
  }

  decreases count

  claim suspects[..count].sum(it => it.chance * 100 * call_cost(situation, it))
    == 100 * (
      suspects[..count].sum(it => it.chance) * situation.fee.amount
        + range_list(0, count).sum(later)
    )

  if count > 0 { the_calls_add_up(situation, later, count - 1) }
}

proof fn the_card_rounds_the_diagnosis(answers: Answers) {
  require not answers.is_fee_paid

  spec exact = path_cost(situation_of(answers), :diagnose)
  claim every card in Report(answers).cards {
    if card.subject is :plan(plan) and plan.path == :diagnose {
      -plans.whole_weight <= 2 * (exact - plans.whole_weight * card.cost) < plans.whole_weight
    }
  }
}
