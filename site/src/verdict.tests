import test_tabs { css, open_tab }
import ./steps {
  after_visit, before_visit, credit_switch, fee_field, finding_field, open_worked_example,
  part_field, reply, text,
}

with test_tabs

test "the limit is what keeping saves, and counts the fee only if it's credited" {
  tab = open_worked_example()
  expect text(tab, "#limit") == "$493.16"
  expect text(tab, "#limit-note") == "for the whole bill, before the $89 fee comes off"
  tab.click(credit_switch)
  expect text(tab, "#limit") == "$404.16"
  tab.type(fee_field, "500")
  expect text(tab, "#limit") == "$404.16"
}

test "a diagnosis is worth it up to the stated fee, and not a cent more" {
  tab = open_worked_example()
  tab.click("Rather not")
  tab.click(credit_switch)

  // The five bills worth paying average $204.60. 204.60 − 0.84 × 278.16 + 0.16 × 126 is −8.8944.
  expect text(tab, "#advice") == "Pay for a diagnosis"
  expect text(tab, "#margin")
    == "Expect it to cost $80.11 over 1 year, $45.89 less than the next best path."
  expect text(tab, "#worth")
    == "Is a diagnosis worth $89? Yes. It's the best first step at any fee up to $134.89."

  tab.type(fee_field, "134.89")
  expect text(tab, "#advice") == "Pay for a diagnosis"
  tab.type(fee_field, "134.90")
  expect text(tab, "#advice") == "Replace it now"
  expect text(tab, "#worth")
    == "Is a diagnosis worth $134.90? No. It would be the best first step at $134.89 or less."
}

test "a diagnosis that loses at one fee and wins at a higher one has a lowest fee too" {
  set_time_limit(120s)
  tab = open_tab("/")
  tab.click("Dishwasher")
  tab.type("Age", "7")
  reply(tab, "Is water left in the bottom?", "Yes")
  reply(tab, "Are the lights dead or flashing?", "No")
  tab.click("Parts only")
  tab.click("I'm handy")
  expect text(tab, "#worth")
    == "Is a diagnosis worth $89? Yes. It's the best first step at any fee up to $133.99."

  reply(tab, "Are the dishes cold at the end?", "No")
  reply(tab, "Was it humming or grinding?", "No")
  expect text(tab, "#worth")
    == "Is a diagnosis worth $89? Yes. It's the best first step at any fee up to $54.96, or at any fee from $71.30 to $133.10."

  for (fee, is_worth) in [
    ("54.96", true), ("54.97", false), ("71.29", false), ("71.30", true), ("133.10", true),
    ("133.11", false),
  ] {
    tab.type(fee_field, fee)
    expect (text(tab, "#advice") == "Pay for a diagnosis") == is_worth
  }
}

test "each span of worthwhile fees is named" {
  spans = [Span { low: 0, high: 9_99 }, Span { low: 40_01, high: 124_99 }]
  expect worthwhile_fees(spans, true)
    == "It's the best first step at any fee up to $9.99, or at any fee from $40.01 to $124.99."
  expect worthwhile_fees(spans, false)
    == "It would be the best first step at $9.99 or less, or at any fee from $40.01 to $124.99."
}

test "an old machine that's dear to run isn't worth even a free repair" {
  tab = open_worked_example()
  tab.type("Age", "30")
  expect text(tab, "#advice") == "Replace it now"
  expect text(tab, "#limit") == "None"
  expect text(tab, "#worth").ends_with("No. Even a free one wouldn't be a better first step.")
}

test "before the visit, the big limit warns just when some fault has a lower one" {
  tab = open_tab("/")
  expect text(tab, "#limit, #limit-warning")
    == "$502.30 | Some faults have a lower limit. See the table."
  expect text(tab, ".best .steps")
    == "Pay $89, and take the quote only if it's within that fault's limit."

  // At 12, even the belt costs more to fit than replacing does.
  for (age, is_warned) in [("30", false), ("12", false), ("10", true)] {
    tab.type("Age", age)
    expect tab.count(css("#limit-warning")) == if is_warned { 1 } else { 0 }
  }

  tab.click("Rather not")
  expect text(tab, "#limit-warning") == ""
}

test "a finding and its part's price change nothing while nobody has looked" {
  tab = open_tab("/")
  before = text(tab, "main")
  tab.click(after_visit)
  tab.type(finding_field, "Drive belt")
  tab.type(part_field, "60")
  tab.click(before_visit)
  expect text(tab, "main") == before

  tab.click(after_visit)
  expect text(tab, "#limit, #limit-warning") == "$204.50"
}

test "the warning of lower limits goes with the visit, even if no fault is named" {
  tab = open_tab("/")
  expect tab.count(css("#limit-warning")) == 1
  tab.click(after_visit)
  expect text(tab, "#limit, #limit-warning") == "$502.30"
}

test "with no limit, the tag and both cards say that no repair would pay" {
  tab = open_tab("/")
  tab.type("Age", "30")
  expect text(tab, "#limit, #limit-note") == "None | Even a free repair would cost more in the end."
  expect text(tab, ".path.tone-replace .steps") == "Buy a new one for $700, and call nobody."
  expect text(tab, ".path.tone-repair :is(.cost, .steps)")
    == "$782.83 | Pay $89, though no quote would be low enough."
}

test "a free diagnosis that ties with replacing loses, and the verdict says that it's a tie" {
  tab = open_tab("/")
  tab.type("Age", "30")
  tab.type(fee_field, "0")
  expect text(tab, ".path:is(.tone-replace, .tone-repair) .cost") == "$693.83 | $693.83"
  expect text(tab, ".best .ribbon, .best h3") == "Best bet | Replace it now"
  expect text(tab, "#margin")
    == "Expect it to cost $693.83 over 5 years, the same as the next best path."
}

test "with no part to fit and no credit, there's one limit, for the repair alone" {
  tab = open_tab("/")
  tab.click("Rather not")
  tab.click(credit_switch)
  expect text(tab, "#advice, .best .cost") == "Pay for a diagnosis | $640.26"
  expect text(tab, ".best .steps") == "Pay $89, and repair only if the quote is within your limit."
  expect text(tab, "#limit, #limit-note") == "$413.30 | for the repair alone, whatever the fee was"
}
