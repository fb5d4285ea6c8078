// The answer at a glance: the best bet, whether a diagnosis pays, and the highest quote to accept.
import ./fees { Span }
import ./money
import ./owner
import ./words

pub view Verdict(children: view()) {
  <div class="verdict {owner.stated.tone}">
    <div class="words">
      <p class="eyebrow">"Your best bet"</p>
      <h2 id="advice" aria-live="polite">{owner.stated.title}</h2>
      children()
    </div>
    <LimitTag/>
  </div>
}

// On a phone the verdict comes after the questions, so this keeps it in sight meanwhile.
pub view VerdictBar() {
  <a class="verdict-bar {owner.stated.tone}" href="#advice">
    <span>
      <span class="eyebrow">"Best bet so far "</span><strong>{owner.stated.title}</strong>
    </span>
    <span>
      <span class="eyebrow">"Highest quote "</span>
      <strong>{owner.stated.limit.written}</strong>
    </span>
  </a>
}

pub view BestBet() {
  <Verdict><Margin/><DiagnosisWorth/></Verdict>
}

view Margin() {
  best = owner.advised.best
  others = owner.advised.shown.filter(plan => plan.path != best.path)
  next_best = others.map(plan => plan.expected_cost()).min() else return
  margin = next_best - best.expected_cost()

  <p id="margin">
    "Expect it to cost " <strong>{money.exact(best.expected_cost())}</strong>
    " over {words.years(owner.given.stay)}, "
    if margin == 0 {
      "the same as the next best path."
    } else {
      "{money.exact(margin)} less than the next best path."
    }
  </p>
}

view DiagnosisWorth() {
  live spans = fees.worthwhile(owner.situation)
  live is_worth = owner.advised.best.path == :diagnose

  <p id="worth">
    <strong>
      "Is a diagnosis worth {money.short(owner.given.fee)}? "
      match owner.advised.best.path {
        :diagnose => "Yes. "
        :try_part(_, _, :diagnose) => "Only if the part fails. "
        else => "No. "
      }
    </strong>
    {worthwhile_fees(@spans, @is_worth)}
  </p>
}

// Says at which fees a diagnosis is the best first step. `is_worth` is whether hers is among them.
fn worthwhile_fees(spans: [Span], is_worth: Bool) -> Text {
  if spans.is_empty() { return "Even a free one wouldn't be a better first step." }

  subject = if is_worth { "It's" } else { "It would be" }
  "{subject} the best first step at {spans.map(span => fee_span(span, is_worth)).join(", or at ")}."
}

fn fee_span(span: Span, is_worth: Bool) -> Text {
  high = money.exact(span.high)
  if span.low > 0 { return "any fee from {money.exact(span.low)} to {high}" }
  if is_worth { "any fee up to {high}" } else { "{high} or less" }
}

view LimitTag() {
  <div class="tag">
    <span class="eyebrow">"Highest quote to accept"</span>
    <strong id="limit">{owner.stated.limit.written}</strong>
    <small id="limit-note">
      if owner.stated.limit.amount is none {
        "Even a free repair would cost more in the end."
      } else if owner.given.is_fee_credited {
        "for the whole bill, before the {money.short(owner.given.fee)} fee comes off"
      } else {
        "for the repair alone, whatever the fee was"
      }
    </small>
    if owner.stated.limit.has_warning {
      <small id="limit-warning">"Some faults have a lower limit. See the table."</small>
    }
  </div>
}
