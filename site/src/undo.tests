// Every change that can be undone: what it clears, what its notice says and what Undo brings back.
import test_tabs { BrowserTab, css, open_tab, wait }
import ./catalog { FaultId }
import ./notebook { Notebook }
import ./steps {
  after_visit, before_visit, credit_switch, fee_field, finding_field, fitted_button, no_finding,
  notices, open_with, open_with_finding, open_with_prices, open_worked_example, other_field,
  part_field, price_field, quote_field, saved_answers, saved_notebook, store_answers,
  store_notebook, text, tried_field,
}

with test_tabs

fn prices(tab: BrowserTab) -> List<Text> { [tab.value(quote_field), tab.value(other_field)] }

// There's a notice just if it's due, it names all that she lost and nothing else, and its Undo
// brings everything back.
fn expect_to_be_told(tab: BrowserTab, before: Answers, is_due: Bool) {
  (after, said) = (saved_answers(tab), notices(tab).join(" ").lower_ascii())
  expect notices(tab).size == if is_due { 1 } else { 0 }
  expect said.contains("the quote") == (before.quote != after.quote)
  expect said.contains("other repairer's price") == (before.other_price != after.other_price)
  expect said.contains("part's price") == (before.part_price != after.part_price)
  if not is_due { return }

  expect said.contains("credit") == (before.is_fee_credited != after.is_fee_credited)
  had_warranty = before.warranty != :expired and before.tried is none
  expect said.contains("warranty") == (had_warranty and after.tried is not none)
  tab.click("Undo")
  expect saved_answers(tab) == before and notices(tab).is_empty()
}

fn has_lost_a_price(before: Answers, after: Answers) -> Bool {
  (before.quote, before.part_price, before.other_price)
    != (after.quote, after.part_price, after.other_price)
}

// Starting over

test "starting over can be undone, even if it was done twice and another appliance is open" {
  tab = open_worked_example()
  tab.type(fee_field, "oops")
  tab.click("Start over")
  tab.click("Start over")
  expect tab.value(price_field) == "700" and tab.value(fee_field) == "89"

  tab.click("Fridge")
  tab.type("Age", "12")
  tab.click("Undo")
  expect text(tab, "#limit") == "$493.16"
  tab.click("Fridge")
  expect tab.value("Age") == "12"
}

test "an Undo doesn't lose the answers that were given after starting over" {
  tab = open_worked_example()
  tab.click("Start over")
  open_tab("/").type("Age", "12")
  tab.click("Undo")
  expect text(tab, "#limit") == "$493.16"

  expect tab.is_visible("The washing machine's earlier answers replaced the newer ones.")
  tab.click("Undo")
  expect tab.value("Age") == "12" and tab.value(price_field) == "700"
}

fn saved_for_each_appliance(tab: BrowserTab) -> List<Answers> {
  kept = saved_notebook(tab)
  Appliance.all.map(appliance => kept.answers_for(appliance))
}

test "whatever a button replaces, the next Undo brings back" {
  set_time_limit(120s)

  // After the visit there's no map to redraw, so it's quicker to test.
  first = Answers { ..Answers(each(Appliance.all)), is_fee_paid: true }
  later = Answers { ..Answers(each(Appliance.all)), is_fee_paid: true, quote: 1 }
  var kept = Notebook { open: first }
  tab = open_tab("/")
  store_notebook(tab, kept)
  tab.click("Start over")
  kept.open = Answers(first.appliance)

  // Meanwhile another tab answers for this appliance, or for any other.
  kept.turn_to(later.appliance)
  kept.open = later
  store_notebook(tab, kept)
  newer = saved_for_each_appliance(tab)

  var restored = copy newer
  restored[Int(first.appliance)] = first
  tab.click("Undo")
  expect saved_for_each_appliance(tab) == restored

  has_replaced = later.appliance == first.appliance
  expect tab.is_visible("Undo") == has_replaced
  if has_replaced {
    tab.click("Undo")
    expect saved_for_each_appliance(tab) == newer
  }
}

// A fitting that didn't help

test "a fitting that didn't help clears the quote and the credit, and can be undone" {
  tab = open_with_finding("Drive belt")
  tab.type(quote_field, "480")
  tab.click(fitted_button)
  expect tab.value(finding_field) == "2" and tab.value(tried_field) == "2"
  expect tab.value(quote_field) == "" and not tab.is_checked(credit_switch)
  expect text(tab, "#advice, #limit, .cost") == "That depends on the quote | $413.30"
  expect tab.is_focused(css("[role=tabpanel]"))

  tab.click("Undo")
  expect tab.value(quote_field) == "480" and tab.is_checked(credit_switch)
  expect text(tab, "#limit, .cost") == "$159.00 | $671.53 | $693.83 | $350.53"
  expect not tab.is_visible("Undo")
}

test "undoing a failed fitting doesn't lose a quote that another tab has typed since" {
  tab = open_with_finding("Drive belt")
  tab.type(tried_field, "Drain pump")
  tab.type(quote_field, "480")
  tab.click(fitted_button)
  open_tab("/").type(quote_field, "200")
  tab.click("Undo")
  expect tab.value(quote_field) == "480" and tab.value(tried_field) == "0"
  tab.click("Undo")
  expect tab.value(quote_field) == "200" and tab.value(tried_field) == "2"
}

test "the other price goes with a failed fitting or a new finding, and Undo brings it back" {
  tab = open_with_prices("Drive belt", "60", :no_credit)
  tab.click(fitted_button)
  expect tab.value(quote_field) == "" and tab.value(other_field) == ""
  expect text(tab, "#limit") == "$413.30"
  expect tab.is_visible(
    "The drive belt now counts as tried. The quote and the other repairer's price were cleared."
  )

  tab.click("Undo")
  expect tab.value(quote_field) == "480" and tab.value(other_field) == "60"

  tab.type(finding_field, "Drain pump")
  expect tab.value(quote_field) == "480" and tab.value(other_field) == ""
  expect text(tab, "#advice, #limit, .best .cost")
    == "Fit the drain pump yourself | $110.50 | $391.03"
}

test "choosing the found part as tried clears both prices and the credit, and can be undone" {
  tab = open_with_prices("Drive belt", "350", :with_credit)
  tab.focus(tried_field)
  tab.type(tried_field, "Drive belt")
  expect prices(tab) == ["", ""] and not tab.is_checked(credit_switch)
  expect text(tab, "#limit") == "$413.30" and tab.is_focused(tried_field)
  expect notices(tab) == [
    "The drive belt now counts as tried. The quote, its credit and the other repairer's price were cleared.",
  ]

  tab.click("Undo")
  expect tab.value(tried_field) == "" and prices(tab) == ["480", "350"]
  expect tab.is_checked(credit_switch)
  expect text(tab, "#advice, #limit, .best .cost")
    == "Fit the drive belt yourself | $159.00 | $350.53"

  tab.type(tried_field, "Drive belt")
  tab.type(quote_field, "480")
  expect text(tab, "#advice, .cost") == "Replace it now | $760.53 | $693.83"
}

test "choosing another part, or choosing before the visit, only records it" {
  tab = open_with_prices("Drive belt", "350", :with_credit)
  tab.type(tried_field, "Drain pump")
  expect tab.value(tried_field) == "0" and text(tab, "#limit") == "$159.00"

  tab.click(before_visit)
  tab.type(tried_field, "Drive belt")
  tab.click(after_visit)
  expect tab.value(tried_field) == "2" and prices(tab) == ["480", "350"]
  expect tab.is_checked(credit_switch) and notices(tab).is_empty()
}

test "a free quote goes with the warranty, and either notice says that it's void" {
  tab = open_with_finding("Drive belt")
  tab.click("Parts and labor")
  tab.type(quote_field, "0")
  if each(true, false) { tab.type(tried_field, "Drive belt") } else { tab.click(fitted_button) }

  expect tab.value(quote_field) == ""
  expect notices(tab) == [
    "The drive belt now counts as tried, so the warranty is void. The quote and its credit were cleared.",
  ]
}

test "the notice names only what there was to clear" {
  tab = open_with_finding("Drive belt")
  (has_credit, cleared) = each((true, " The fee's credit was cleared."), (false, ""))
  if not has_credit { tab.click(credit_switch) }
  tab.type(tried_field, "Drive belt")
  expect notices(tab) == ["The drive belt now counts as tried.{cleared}"]
}

test "however she says that the found part didn't help, no old price or credit outlasts it" (
  drawn: Answers,
  is_first_try: Bool,
) {
  set_time_limit(120s)
  faults = drawn.appliance.sheet().faults
  easy = List.filled_by(faults.size, id => id).filter(id => faults[id].is_easy)
  found = easy[(drawn.finding else 0) % easy.size]
  tried = if is_first_try or drawn.tried == found { none } else { drawn.tried }
  before = Answers { ..drawn, is_fee_paid: true, finding: found, tried }
  after = Answers { ..before, tried: found, quote: none, other_price: none, is_fee_credited: false }

  tab = open_with(before)
  tab.type(tried_field, faults[found].name)
  expect saved_answers(tab) == after
  expect_to_be_told(tab, before, true)

  if before.quote is not none and before.skill != :unwilling {
    tab.click(fitted_button)
    expect saved_answers(tab) == after
    expect_to_be_told(tab, before, true)
  }
}

// A new finding

test "naming the fault says that the other price was cleared, and Undo brings it back" {
  tab = open_with_prices(no_finding, "350", :with_credit)
  expect text(tab, "#advice, #limit, .best .cost") == "Use the other repairer | $439.00 | $630.53"
  tab.type(finding_field, "Motor")
  expect text(tab, "#advice, #limit, .best .cost") == "Accept the quote | $502.30 | $671.53"
  expect notices(tab) == ["The finding changed. The other repairer's price was cleared."]

  tab.click("Undo")
  expect tab.value(finding_field) == "" and prices(tab) == ["480", "350"]
  expect text(tab, "#limit") == "$439.00" and notices(tab).is_empty()
}

test "the keyboard keeps its place in the findings, even through an Undo" {
  tab = open_with_prices(no_finding, "350", :with_credit)
  tab.press_in(finding_field, "down")
  expect tab.value(finding_field) == "0" and tab.is_focused(finding_field)
  tab.press("up")
  expect tab.value(finding_field) == "" and tab.is_focused(finding_field)
  expect prices(tab) == ["480", ""] and notices(tab).size == 1

  tab.press("f8")
  tab.press("enter")
  expect prices(tab) == ["480", "350"] and tab.is_focused(finding_field)
}

test "a new finding says that the part's price was cleared, and Undo brings it back" {
  tab = open_with_finding("Drain pump")
  tab.type(part_field, "100")
  (other_price, cleared) = each(
    ("", "The part's price was"),
    ("350", "The part's price and the other repairer's price were"),
  )
  tab.type(other_field, other_price)
  tab.type(finding_field, "Drive belt")
  expect notices(tab) == ["The finding changed. {cleared} cleared."]

  tab.click("Undo")
  expect tab.value(finding_field) == "0" and tab.value(part_field) == "100"
  expect tab.value(other_field) == other_price
}

test "a new finding that drops no price has no notice, and leaves a half-typed quote alone" {
  tab = open_with_finding("Drain pump")
  tab.type(quote_field, "48o")
  if each(false, true) { tab.type(part_field, "6o") }
  tab.type(finding_field, "Drive belt")
  expect notices(tab).is_empty() and tab.value(quote_field) == "48o"
}

test "any change of finding tells her of just the prices that it drops" (
  drawn: Answers,
  finding: FaultId?,
) {
  set_time_limit(120s)
  before = Answers { ..drawn, is_fee_paid: true }
  faults = before.appliance.sheet().faults
  tab = open_with(before)
  tab.type(finding_field, finding.map(id => faults[id].name) else no_finding)
  expect saved_answers(tab).finding == finding
  expect_to_be_told(tab, before, has_lost_a_price(before, saved_answers(tab)))
}

// Any other control

// She has typed all three prices.
const priced = Answers {
  ..Answers(:washer),
  warranty: :parts,
  is_fee_paid: true,
  quote: 480_00,
  finding: 0,
  part_price: 100_00,
  other_price: 350_00,
}

test "no control clears a price that she typed, unless the page says so and offers an Undo" {
  set_time_limit(120s)
  tab = open_with(priced)

  // The Tab key finds the controls, so one that's added later is tried too.
  var place = 0
  while not tab.is_focused("See the table and the assumptions") {
    store_answers(tab, priced)
    tab.focus("Fridge")
    place += 1
    for _ in 0..place { tab.press("tab") }

    // "Start over" has a notice and tests of its own.
    if tab.count(css("footer button:focus")) > 0 { continue }
    is_pressable = tab.count(css("button:focus, [type=checkbox]:focus")) > 0
    tab.press(if is_pressable { "space" } else { "down" })
    expect_to_be_told(tab, priced, has_lost_a_price(priced, saved_answers(tab)))
  }
}

// Several Undos at once

const went_back = "The washing machine's earlier answers replaced the newer ones."
const went_forward = "The washing machine's newer answers are back."

test "each Undo of an Undo says which answers she now has" {
  tab = open_tab("/")
  tab.type("Age", "3")
  tab.click("Start over")
  tab.type("Age", "12")
  for (years, notice) in [("3", went_back), ("12", went_forward), ("3", went_back)] {
    tab.click("Undo")
    expect tab.value("Age") == years and notices(tab) == [notice]
  }
}

fn age(tab: BrowserTab) -> Int {
  tab.value("Age").to_int() else panic("a slider holds a number")
}

test "in whatever order several Undos are pressed, each notice is true and nothing is lost" {
  set_time_limit(120s)
  tab = open_tab("/")

  // She gives four sets of answers, and the newer has the higher age.
  for version in 1..=4 {
    if version > 1 { tab.click("Start over") }
    newer = Answers { ..Answers(:washer), age: version, is_fee_paid: true }
    store_answers(tab, newer)
  }

  for place in [each(0..3), each(0..3), each(0..3)] {
    (before, pressed) = (age(tab), notices(tab)[place])
    tab.click(css("[data-kind]:nth-child({place + 1}) button", text: "Undo"))
    has_gone_forward = age(tab) > before
    expect has_gone_forward == (pressed == went_back)
    expect notices(tab).has(if has_gone_forward { went_forward } else { went_back })

    // Each of the other three has its Undo, and only those that are newer are called so.
    expect notices(tab).size == 3 and notices(tab).count(it => it == went_back) == 4 - age(tab)
  }
}

test "an Undo leaves another appliance's notice alone, and each runs out after ten seconds" {
  tab = open_tab("/")
  for appliance in ["Washer", "Fridge"] {
    tab.click(appliance)
    tab.type("Age", "3")
    tab.click("Start over")
    tab.type("Age", "12")
  }

  tab.click(css("[data-kind]:nth-child(2) button", text: "Undo"))
  expect notices(tab) == [went_back, "The fridge's answers were cleared."]
  tab.click("Washer")  // A notice's time starts again when the pointer leaves it.
  wait(9s)
  expect notices(tab).size == 2
  wait(2s)
  expect notices(tab).is_empty()

  // One that has run out doesn't return with a later Undo.
  tab.click("Start over")
  tab.click("Undo")
  expect tab.value("Age") == "3" and notices(tab).is_empty()
}
