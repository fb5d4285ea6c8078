// Why the search for worthwhile fees can skip those between two that get the same advice.
part of fees

// No bill has a bend between the two fees.
spec fn is_straight(situation: Situation, low: Price, high: Price) -> Bool {
  every suspect in situation.suspects { high <= first_bend(situation, suspect, low) }
}

spec fn cost_at(situation: Situation, path: Path, fee: Price) -> Int {
  path_cost(with_fee(situation, fee), path)
}

// How much more a path costs than a diagnosis.
spec fn excess(situation: Situation, path: Path, fee: Price) -> Int {
  cost_at(situation, path, fee) - cost_at(situation, :diagnose, fee)
}

// Up to a bend, each cent of the fee adds as much to a call's cost as the first did.
proof fn call_rises_evenly(situation: Situation, suspect: Suspect, low: Price, fee: Price) {
  spec saving = situation.terms(suspect).repair_worth()

  require low <= fee < bend_for(suspect.usual_bill, saving, low)

  claim call_cost(with_fee(situation, fee + 1), suspect)
      - call_cost(with_fee(situation, fee), suspect)
    == call_cost(with_fee(situation, low + 1), suspect)
      - call_cost(with_fee(situation, low), suspect)
}

// If that's so of each fault's cost, it's so of their weighted sum.
proof fn sum_rises_evenly(
  suspects: [Suspect],
  a: fn(Suspect) -> Int,
  b: fn(Suspect) -> Int,
  c: fn(Suspect) -> Int,
  d: fn(Suspect) -> Int,
) {
  require every it in suspects { a(it) - b(it) == c(it) - d(it) }
  claim suspects.sum(it => it.chance * 100 * a(it)) - suspects.sum(it => it.chance * 100 * b(it))
    == suspects.sum(it => it.chance * 100 * c(it)) - suspects.sum(it => it.chance * 100 * d(it))

  if suspects.size > 0 { sum_rises_evenly(suspects[1..], a, b, c, d) }
}

proof fn path_rises_evenly(situation: Situation, path: Path, low: Price, fee: Price) {
  require low <= fee < max_price and is_straight(situation, low, fee + 1)
  claim cost_at(situation, path, fee + 1) - cost_at(situation, path, fee)
    == cost_at(situation, path, low + 1) - cost_at(situation, path, low)

  (a, b) = (with_fee(situation, fee + 1), with_fee(situation, fee))
  (c, d) = (with_fee(situation, low + 1), with_fee(situation, low))
  match path {
    :replace => {}
    :diagnose => {
      // The fee reaches a path's cost only through the call for each fault.
      prove every it in situation.suspects {
        call_cost(a, it) - call_cost(b, it) == call_cost(c, it) - call_cost(d, it)
      } by {
        call_rises_evenly(situation, it, low, fee)
      }

      sum_rises_evenly(
        situation.suspects,
        it => call_cost(a, it),
        it => call_cost(b, it),
        it => call_cost(c, it),
        it => call_cost(d, it),
      )
    }
    :try_part(fault, price, fallback) => {
      prove every it in situation.suspects {
        fallback_cost(a, fallback, it) - fallback_cost(b, fallback, it)
          == fallback_cost(c, fallback, it) - fallback_cost(d, fallback, it)
      }

      prove own_fault_saving(a, fault, fallback) - own_fault_saving(b, fault, fallback)
        == own_fault_saving(c, fault, fallback) - own_fault_saving(d, fault, fallback)
    }
  }
}

// So up to a bend, a path only gains on a diagnosis, or only falls behind it.
proof fn excess_moves_one_way(
  situation: Situation,
  path: Path,
  low: Price,
  from: Price,
  to: Price,
) {
  require low <= from <= to and low < max_price and is_straight(situation, low, to)
  decreases to
  claim if excess(situation, path, low) <= excess(situation, path, low + 1) {
    excess(situation, path, from) <= excess(situation, path, to)
  } else {
    excess(situation, path, from) >= excess(situation, path, to)
  }

  if from < to {
    excess_moves_one_way(situation, path, low, from, to - 1)
    path_rises_evenly(situation, path, low, to - 1)
    path_rises_evenly(situation, :diagnose, low, to - 1)
  }
}

// What `advise` says of one other path, at one fee.
proof fn advice_follows_excess(situation: Situation, rival: Path, fee: Price) {
  claim is_open(situation, best_at(situation, fee))
  claim if best_at(situation, fee) == rival { excess(situation, rival, fee) <= 0 }
  claim if best_at(situation, fee) == :diagnose
      and rival != :diagnose
      and is_open(situation, rival) {
    excess(situation, rival, fee) > 0
  }
}

proof fn same_between(situation: Situation, low: Price, fee: Price, high: Price) {
  require low <= fee <= high and is_straight(situation, low, high)
  require best_at(situation, low) == best_at(situation, high)
  claim (best_at(situation, fee) == :diagnose) == (best_at(situation, low) == :diagnose)

  rival = best_at(situation, if best_at(situation, low) == :diagnose { fee } else { low })
  if low < high {
    excess_moves_one_way(situation, rival, low, low, fee)
    excess_moves_one_way(situation, rival, low, fee, high)
    advice_follows_excess(situation, rival, low)
    advice_follows_excess(situation, rival, fee)
    advice_follows_excess(situation, rival, high)
  }
}
