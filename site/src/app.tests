import test_tabs { css, open_tab }
import ./answers { Answers }
import ./money
import ./report { Report }
import ./steps { store_answers, text }

with test_tabs

fn cents_in(shown: Str) -> Int {
  amount = money.parse(shown.replace("−", "")) else panic("that isn't an amount")
  if shown.starts_with("−") { -amount } else { amount }
}

test "at the extremes all of the page is drawn, and the best bet is the cheapest card" {
  set_time_limit(120s)
  given = Answers {
    appliance: :dishwasher,
    age: each(0, answers.max_age),
    stay: each(1, answers.max_stay),
    price: each(0, money.max_price),
    fee: each(0, money.max_price),
  }

  tab = open_tab("/")
  store_answers(tab, given)
  expect tab.value("Age") == "{given.age}"
  expect tab.count(css("main h2")) == 6
  expect text(tab, ".best h3") == text(tab, "#advice")
  expect tab.texts(css(".cost")).map(shown => cents_in(shown)).min()
    == cents_in(text(tab, ".best .cost"))
}

const washer = Answers(:washer)
const paid = Answers { ..washer, is_fee_paid: true }

const dearest = Answers {
  ..paid,
  stay: answers.max_stay,
  price: money.max_price,
  fee: money.max_price,
  quote: money.max_cents,
  finding: 2,
}

// There's one of these for each kind of report.
const verdicts: List<(Answers, Text)> = [
  (Answers { ..washer, age: 30 }, "Replace it now"),
  (Answers { ..washer, replies: [:yes, :no, :no, :no, :no, :no] }, "Try a new drain pump"),
  (Answers { ..washer, warranty: :full }, "Pay for a diagnosis"),
  (paid, "That depends on the quote"),
  (Answers { ..paid, quote: 100_00 }, "Accept the quote"),
  (Answers { ..paid, quote: money.max_cents }, "Replace it now"),
  (Answers { ..paid, finding: 2, quote: 480_00 }, "Fit the drive belt yourself"),
  (Answers { ..dearest, part_price: 0 }, "Fit the drive belt yourself"),
  (Answers { ..dearest, part_price: money.max_price }, "Replace it now"),
  (Answers { ..dearest, other_price: 0 }, "Use the other repairer"),
  (Answers { ..dearest, other_price: money.max_cents }, "Fit the drive belt yourself"),
  (Answers { ..paid, age: 30 }, "Replace it now"),
  (Answers { ..paid, age: 30, quote: 0 }, "Replace it now"),
]

test "the page draws the advice, the ribbon and the limit that are in the report" {
  set_time_limit(120s)
  tab = open_tab("/")
  tab.resize(375, 700)  // Only a phone shows the bar.
  for (given, title) in verdicts {
    store_answers(tab, given)
    stated = Report(given)
    expect stated.title == title and tab.count(css(".verdict.{stated.tone}")) == 1
    expect text(tab, "#advice, #limit") == "{stated.title} | {stated.limit.written}"
    expect text(tab, ".verdict-bar strong") == "{stated.title} | {stated.limit.written}"
    expect tab.texts(css(".path h3")) == stated.cards.map(card => card.title)
    expect tab.texts(css(".path .cost")) == stated.cards.map(card => money.exact(card.cost))
    expect tab.count(css(".ribbon")) == min(stated.cards.size, 1)
    if not stated.cards.is_empty() {
      expect text(tab, ".best .ribbon, .best h3") == "Best bet | {stated.title}"
    }
  }
}

test "clicking and typing at random breaks nothing" {
  set_time_limit(120s)
  open_tab("/").run_random_steps(80)
}
