import test_tabs { BrowserTab, css, open_tab, wait }
import ./steps {
  fee_field, finding_field, notices, open_worked_example, other_field, price_field, saved_notebook,
  store_answers, store_notebook, store_text, text,
}

with test_tabs

test "the answers outlast a reload, and another tab follows them" {
  tab = open_worked_example()
  tab.reload()
  expect text(tab, "#limit") == "$493.16"

  other = open_tab("/")
  other.type(fee_field, "100")
  tab.type(price_field, "1440")
  expect tab.value(fee_field) == "100"
  expect text(tab, "#limit") == "$924.16" and text(other, "#limit") == "$924.16"
}

test "answers that were saved before there were findings still open" {
  tab = open_tab("/")
  older = `{"open":{"appliance":"washer","price":70000,"tried":0,"is_fee_paid":true,"quote":48000}}`
  store_text(tab, older)
  tab.reload()
  expect tab.value(finding_field) == ""
  expect text(tab, "#advice, #limit, .cost") == "Accept the quote | $502.30 | $671.53 | $693.83"
}

test "answers that were saved before there was another price open without one" {
  tab = open_tab("/")
  older = `{"open":{"appliance":"washer","price":70000,"is_fee_paid":true,"quote":48000,"finding":2,"part_price":6000}}`
  store_text(tab, older)
  tab.reload()
  expect tab.value(other_field) == ""
  expect text(tab, "#limit, .cost") == "$204.50 | $671.53 | $693.83 | $396.03"
}

test "saved answers that can't be read give a fresh page" {
  tab = open_worked_example()
  store_text(tab, each("\{", `{"open":{"appliance":"washer","price":1,"stay":0}}`))
  tab.reload()
  expect tab.value(price_field) == "700"
}

test "starting over can be undone, even if it was done twice and another appliance is open" {
  tab = open_worked_example()
  tab.type(fee_field, "oops")
  tab.click("Start over")
  tab.click("Start over")
  expect tab.value(price_field) == "700" and tab.value(fee_field) == "89"

  tab.click("Fridge")
  tab.type("Age", "12")
  tab.click("Undo")
  expect text(tab, "#limit") == "$493.16"
  tab.click("Fridge")
  expect tab.value("Age") == "12"
}

test "an Undo doesn't lose the answers that were given after starting over" {
  tab = open_worked_example()
  tab.click("Start over")
  open_tab("/").type("Age", "12")
  tab.click("Undo")
  expect text(tab, "#limit") == "$493.16"

  expect tab.is_visible("The washing machine's earlier answers replaced the newer ones.")
  tab.click("Undo")
  expect tab.value("Age") == "12" and tab.value(price_field) == "700"
}

const went_back = "The washing machine's earlier answers replaced the newer ones."
const went_forward = "The washing machine's newer answers are back."

test "each Undo of an Undo says which answers she now has" {
  tab = open_tab("/")
  tab.type("Age", "3")
  tab.click("Start over")
  tab.type("Age", "12")
  for (years, notice) in [("3", went_back), ("12", went_forward), ("3", went_back)] {
    tab.click("Undo")
    expect tab.value("Age") == years and notices(tab) == [notice]
  }
}

fn age(tab: BrowserTab) -> Int {
  tab.value("Age").to_int() else panic("a slider holds a number")
}

test "in whatever order several Undos are pressed, each notice is true and nothing is lost" {
  set_time_limit(120s)
  tab = open_tab("/")

  // She gives four sets of answers, and the newer has the higher age.
  for version in 1..=4 {
    if version > 1 { tab.click("Start over") }
    newer = Answers { ..Answers(:washer), age: version, is_fee_paid: true }
    store_answers(tab, newer)
  }

  for place in [each(0..3), each(0..3), each(0..3)] {
    (before, pressed) = (age(tab), notices(tab)[place])
    tab.click(css("[data-kind]:nth-child({place + 1}) button", text: "Undo"))
    has_gone_forward = age(tab) > before
    expect has_gone_forward == (pressed == went_back)
    expect notices(tab).has(if has_gone_forward { went_forward } else { went_back })

    // Each of the other three has its Undo, and only those that are newer are called so.
    expect notices(tab).size == 3 and notices(tab).count(it => it == went_back) == 4 - age(tab)
  }
}

test "an Undo leaves another appliance's notice alone, and each runs out after ten seconds" {
  tab = open_tab("/")
  for appliance in ["Washer", "Fridge"] {
    tab.click(appliance)
    tab.type("Age", "3")
    tab.click("Start over")
    tab.type("Age", "12")
  }

  tab.click(css("[data-kind]:nth-child(2) button", text: "Undo"))
  expect notices(tab) == [went_back, "The fridge's answers were cleared."]
  tab.click("Washer")  // A notice's time starts again when the pointer leaves it.
  wait(9s)
  expect notices(tab).size == 2
  wait(2s)
  expect notices(tab).is_empty()

  // One that has run out doesn't return with a later Undo.
  tab.click("Start over")
  tab.click("Undo")
  expect tab.value("Age") == "3" and notices(tab).is_empty()
}

fn saved_for_each_appliance(tab: BrowserTab) -> List<Answers> {
  kept = saved_notebook(tab)
  Appliance.all.map(appliance => kept.answers_for(appliance))
}

test "whatever a button replaces, the next Undo brings back" {
  set_time_limit(120s)

  // After the visit there's no map to redraw, so it's quicker to test.
  first = Answers { ..Answers(each(Appliance.all)), is_fee_paid: true }
  later = Answers { ..Answers(each(Appliance.all)), is_fee_paid: true, quote: 1 }
  var kept = Notebook { open: first }
  tab = open_tab("/")
  store_notebook(tab, kept)
  tab.click("Start over")
  kept.open = Answers(first.appliance)

  // Meanwhile another tab answers for this appliance, or for any other.
  kept.turn_to(later.appliance)
  kept.open = later
  store_notebook(tab, kept)
  newer = saved_for_each_appliance(tab)

  var restored = copy newer
  restored[Int(first.appliance)] = first
  tab.click("Undo")
  expect saved_for_each_appliance(tab) == restored

  has_replaced = later.appliance == first.appliance
  expect tab.is_visible("Undo") == has_replaced
  if has_replaced {
    tab.click("Undo")
    expect saved_for_each_appliance(tab) == newer
  }
}
