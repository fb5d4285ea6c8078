import json
import test_tabs { css, open_tab }
import ./answers { Answers }
import ./money
import ./notebook { Notebook }
import ./steps { open_worked_example, text }

with test_tabs

test "on a phone nothing is cut off, and the verdict stays in sight" {
  tab = open_worked_example()
  tab.resize(375, 700)
  expect text(tab, ".verdict-bar strong") == "Pay for a diagnosis | $493.16"
  for appliance in ["Dryer", "Dishwasher", "Fridge", "Washer"] {
    tab.click(appliance)
    expect not tab.overflows_horizontally(css("html"))
    expect not tab.overflows_horizontally(css(".odds"))
  }
}

fn cents_in(shown: Str) -> Int {
  amount = money.parse(shown.replace("−", "")) else panic("that isn't an amount")
  if shown.starts_with("−") { -amount } else { amount }
}

test "at the extremes all of the page is drawn, and the best bet is the cheapest card" {
  set_time_limit(120s)
  given = Answers {
    appliance: :dishwasher,
    age: each(0, answers.max_age),
    stay: each(1, answers.max_stay),
    price: each(0, money.max_price),
    fee: each(0, money.max_price),
  }

  tab = open_tab("/")
  tab.store(:local, "notebook", json.encode(Notebook { open: given }))
  expect tab.value("Age") == "{given.age}"
  expect tab.count(css("main h2")) == 6
  expect text(tab, ".best h3") == text(tab, "#advice")
  expect tab.texts(css(".cost")).map(shown => cents_in(shown)).min()
    == cents_in(text(tab, ".best .cost"))
}

test "clicking and typing at random breaks nothing" {
  set_time_limit(120s)
  open_tab("/").run_random_steps(80)
}
