// What one answer does to the others, and what the page says of it.
import test_tabs { BrowserTab, css }
import ./steps {
  after_visit, before_visit, credit_switch, finding_field, fitted_button, no_finding, notices,
  open_with, open_with_finding, open_with_prices, other_field, part_field, quote_field,
  saved_answers, store_answers, text, tried_field,
}

with test_tabs

fn prices(tab: BrowserTab) -> List<Text> { [tab.value(quote_field), tab.value(other_field)] }

test "choosing the found part as tried clears both prices and the credit, and can be undone" {
  tab = open_with_prices("Drive belt", "350", :with_credit)
  tab.focus(tried_field)
  tab.type(tried_field, "Drive belt")
  expect prices(tab) == ["", ""] and not tab.is_checked(credit_switch)
  expect text(tab, "#limit") == "$413.30" and tab.is_focused(tried_field)
  expect notices(tab) == [
    "The drive belt now counts as tried. The quote, its credit and the other repairer's price were cleared.",
  ]

  tab.click("Undo")
  expect tab.value(tried_field) == "" and prices(tab) == ["480", "350"]
  expect tab.is_checked(credit_switch)
  expect text(tab, "#advice, #limit, .best .cost")
    == "Fit the drive belt yourself | $159.00 | $350.53"

  tab.type(tried_field, "Drive belt")
  tab.type(quote_field, "480")
  expect text(tab, "#advice, .cost") == "Replace it now | $760.53 | $693.83"
}

test "choosing another part, or choosing before the visit, only records it" {
  tab = open_with_prices("Drive belt", "350", :with_credit)
  tab.type(tried_field, "Drain pump")
  expect tab.value(tried_field) == "0" and text(tab, "#limit") == "$159.00"

  tab.click(before_visit)
  tab.type(tried_field, "Drive belt")
  tab.click(after_visit)
  expect tab.value(tried_field) == "2" and prices(tab) == ["480", "350"]
  expect tab.is_checked(credit_switch) and notices(tab).is_empty()
}

test "a free quote goes with the warranty, and either notice says that it's void" {
  tab = open_with_finding("Drive belt")
  tab.click("Parts and labor")
  tab.type(quote_field, "0")
  if each(true, false) { tab.type(tried_field, "Drive belt") } else { tab.click(fitted_button) }

  expect tab.value(quote_field) == ""
  expect notices(tab) == [
    "The drive belt now counts as tried, so the warranty is void. The quote and its credit were cleared.",
  ]
}

test "the notice names only what there was to clear" {
  tab = open_with_finding("Drive belt")
  (has_credit, cleared) = each((true, " The fee's credit was cleared."), (false, ""))
  if not has_credit { tab.click(credit_switch) }
  tab.type(tried_field, "Drive belt")
  expect notices(tab) == ["The drive belt now counts as tried.{cleared}"]
}

test "naming the fault says that the other price was cleared, and Undo brings it back" {
  tab = open_with_prices(no_finding, "350", :with_credit)
  expect text(tab, "#advice, #limit, .best .cost") == "Use the other repairer | $439.00 | $630.53"
  tab.type(finding_field, "Motor")
  expect text(tab, "#advice, #limit, .best .cost") == "Accept the quote | $502.30 | $671.53"
  expect notices(tab) == ["The finding changed. The other repairer's price was cleared."]

  tab.click("Undo")
  expect tab.value(finding_field) == "" and prices(tab) == ["480", "350"]
  expect text(tab, "#limit") == "$439.00" and notices(tab).is_empty()
}

test "the keyboard keeps its place in the findings, even through an Undo" {
  tab = open_with_prices(no_finding, "350", :with_credit)
  tab.press_in(finding_field, "down")
  expect tab.value(finding_field) == "0" and tab.is_focused(finding_field)
  tab.press("up")
  expect tab.value(finding_field) == "" and tab.is_focused(finding_field)
  expect prices(tab) == ["480", ""] and notices(tab).size == 1

  tab.press("f8")
  tab.press("enter")
  expect prices(tab) == ["480", "350"] and tab.is_focused(finding_field)
}

test "a new finding says that the part's price was cleared, and Undo brings it back" {
  tab = open_with_finding("Drain pump")
  tab.type(part_field, "100")
  (other_price, cleared) = each(
    ("", "The part's price was"),
    ("350", "The part's price and the other repairer's price were"),
  )
  tab.type(other_field, other_price)
  tab.type(finding_field, "Drive belt")
  expect notices(tab) == ["The finding changed. {cleared} cleared."]

  tab.click("Undo")
  expect tab.value(finding_field) == "0" and tab.value(part_field) == "100"
  expect tab.value(other_field) == other_price
}

test "a new finding that drops no price has no notice, and leaves a half-typed quote alone" {
  tab = open_with_finding("Drain pump")
  tab.type(quote_field, "48o")
  if each(false, true) { tab.type(part_field, "6o") }
  tab.type(finding_field, "Drive belt")
  expect notices(tab).is_empty() and tab.value(quote_field) == "48o"
}

// There's a notice just if it's due, it names all that she lost and nothing else, and its Undo
// brings everything back.
fn expect_to_be_told(tab: BrowserTab, before: Answers, is_due: Bool) {
  (after, said) = (saved_answers(tab), notices(tab).join(" ").lower_ascii())
  expect notices(tab).size == if is_due { 1 } else { 0 }
  expect said.contains("the quote") == (before.quote != after.quote)
  expect said.contains("other repairer's price") == (before.other_price != after.other_price)
  expect said.contains("part's price") == (before.part_price != after.part_price)
  if not is_due { return }

  expect said.contains("credit") == (before.is_fee_credited != after.is_fee_credited)
  had_warranty = before.warranty != :expired and before.tried is none
  expect said.contains("warranty") == (had_warranty and after.tried is not none)
  tab.click("Undo")
  expect saved_answers(tab) == before and notices(tab).is_empty()
}

test "however she says that the found part didn't help, no old offer outlasts it" (
  drawn: Answers,
  is_first_try: Bool,
) {
  set_time_limit(120s)
  faults = drawn.appliance.sheet().faults
  easy = List.filled_by(faults.size, id => id).filter(id => faults[id].is_easy)
  found = easy[(drawn.finding else 0) % easy.size]
  tried = if is_first_try or drawn.tried == found { none } else { drawn.tried }
  before = Answers { ..drawn, is_fee_paid: true, finding: found, tried }
  after = Answers { ..before, tried: found, quote: none, other_price: none, is_fee_credited: false }

  tab = open_with(before)
  tab.type(tried_field, faults[found].name)
  expect saved_answers(tab) == after
  expect_to_be_told(tab, before, true)

  if before.quote is not none and before.skill != :unwilling {
    tab.click(fitted_button)
    expect saved_answers(tab) == after
    expect_to_be_told(tab, before, true)
  }
}

fn has_lost_a_price(before: Answers, after: Answers) -> Bool {
  (before.quote, before.part_price, before.other_price)
    != (after.quote, after.part_price, after.other_price)
}

// She has typed all three prices.
const priced = Answers {
  ..Answers(:washer),
  warranty: :parts,
  is_fee_paid: true,
  quote: 480_00,
  finding: 0,
  part_price: 100_00,
  other_price: 350_00,
}

test "no control clears a price that she typed, unless the page says so and offers an Undo" {
  set_time_limit(120s)
  tab = open_with(priced)

  // The Tab key finds the controls, so one that's added later is tried too.
  var place = 0
  while not tab.is_focused("See the table and the assumptions") {
    store_answers(tab, priced)
    tab.focus("Fridge")
    place += 1
    for _ in 0..place { tab.press("tab") }

    // "Start over" has a notice and tests of its own.
    if tab.count(css("footer button:focus")) > 0 { continue }
    is_pressable = tab.count(css("button:focus, [type=checkbox]:focus")) > 0
    tab.press(if is_pressable { "space" } else { "down" })
    expect_to_be_told(tab, priced, has_lost_a_price(priced, saved_answers(tab)))
  }
}

test "any change of finding tells her of just the prices that it drops" (
  drawn: Answers,
  finding: FaultId?,
) {
  set_time_limit(120s)
  before = Answers { ..drawn, is_fee_paid: true }
  faults = before.appliance.sheet().faults
  tab = open_with(before)
  tab.type(finding_field, finding.map(id => faults[id].name) else no_finding)
  expect saved_answers(tab).finding == finding
  expect_to_be_told(tab, before, has_lost_a_price(before, saved_answers(tab)))
}
