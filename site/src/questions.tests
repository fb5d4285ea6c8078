import test_tabs { BrowserTab, css, open_tab }
import ./answers { Answers }
import ./catalog
import ./steps {
  after_visit, credit_switch, fee_field, finding_field, open_with_finding, other_field, part_field,
  price_field, quote_field, store_answers, store_text, tried_field,
}

with test_tabs

const money_fields: List<Text> = [price_field, fee_field, quote_field, other_field]

// Saves some answers as another tab would, and reads them back from every control.
fn expect_to_show(tab: BrowserTab, given: Answers) {
  store_answers(tab, given)

  expect money_fields.map(field => money.parse(tab.value(field)))
    == [some(given.price), some(given.fee), given.quote, given.other_price]
  expect tab.count(css(".money small")) == 0
  expect ["Age", "You expect to stay", "Electricity"].map(slider => tab.value(slider))
    == ["{given.age}", "{given.stay}", "{given.tariff}"]
  expect tab.texts(css(".options label:has(:checked)"))
    == given.replies.map(it => "{it.label}")
      + ["{given.warranty.label}", "{given.parting.label}", "{given.skill.label}"]
  for id, fault in given.appliance.sheet().faults {
    expect tab.is_checked(fault.name) == given.was_repaired[id]
  }

  expect tab.is_checked(credit_switch) == given.is_fee_credited
  expect tab.value(tried_field).to_int() == given.tried
  expect tab.value(finding_field).to_int() == given.finding
}

// It differs from a fresh page in each kind of answer.
const fridge = Answers {
  appliance: :fridge,
  age: 11,
  replies: [:yes, :no, :unsure, :no, :yes, :yes],
  was_repaired: [false, true, false, false, true, false],
  warranty: :parts,
  skill: :handy,
  stay: 9,
  parting: :leave,
  price: 1999_50,
  tariff: 25,
  fee: 120_00,
  is_fee_credited: false,
  tried: 1,
  is_fee_paid: true,
  quote: 310_00,
  finding: 0,
  part_price: 41_50,
  other_price: 275_25,
}

test "the controls show what another tab has answered, whatever was left in their fields" {
  tab = open_tab("/")
  tab.click(after_visit)
  typed = each("45", "oops", "")
  for field in money_fields { tab.type(field, typed) }
  expect_to_show(tab, Answers { ..fridge, appliance: each(:washer, :fridge) })
}

test "the part's price follows another tab, whatever was left in its field" {
  tab = open_with_finding("Drain pump")
  tab.type(part_field, each("45", "oops"))
  expect_to_show(tab, Answers { ..fridge, appliance: :washer })
  expect tab.value(part_field) == "41.50"
}

test "a saved part that isn't an easy one is shown, and can be taken back" {
  tab = open_tab("/")
  store_text(tab, `{"open":{"appliance":"washer","price":70000,"tried":4}}`)
  expect tab.value(tried_field) == "4"
  expect tab.count(css(".path")) == 2
  tab.type(tried_field, "None yet")
  expect tab.count(css(".path")) == 3
}

test "each choice and each extreme that storage allows has a place in its control" {
  set_time_limit(120s)
  tab = open_tab("/")
  given = Answers { ..fridge, appliance: each(catalog.Appliance.all) }
  for tried in 0..catalog.fault_count { expect_to_show(tab, Answers { ..given, tried }) }
  for finding in 0..catalog.fault_count { expect_to_show(tab, Answers { ..given, finding }) }
  for warranty in Warranty.all { expect_to_show(tab, Answers { ..given, warranty }) }
  for parting in Parting.all { expect_to_show(tab, Answers { ..given, parting }) }
  for skill in Skill.all { expect_to_show(tab, Answers { ..given, skill }) }

  expect_to_show(tab, Answers { ..given, age: 0, stay: 1, tariff: 0, tried: none, finding: none })
  expect_to_show(tab, Answers { ..given, age: max_age, stay: max_stay, tariff: max_tariff })
  expect_to_show(tab, Answers { ..given, price: 0, fee: 0, quote: none, other_price: none })
  expect_to_show(tab, Answers { ..given, price: max_price, fee: max_price, quote: money.max_cents })
  expect_to_show(tab, Answers { ..given, other_price: money.max_cents })
}
