import test_tabs { css, open_tab }
import ./steps { fee_field, open_worked_example, reply, text, tried_field }

with test_tabs

test "each path shows its expected cost and how it can end" {
  tab = open_worked_example()
  expect text(tab, ".path h3") == "Replace it now | Try a new drive belt | Pay for a diagnosis"

  // A diagnosis is −8.8944 + 0.16 × 89. The belt costs $25, and saves $150 8.4% of the time.
  expect text(tab, ".path .cost") == "$126.00 | $17.75 | $5.35"
  expect text(tab, ".best h3") == "Pay for a diagnosis"
  expect text(tab, ".path.tone-replace li") == "100.0% it's replaced $126.00"
  expect text(tab, ".path.tone-part li")
    == "8.4% you fix it −$253.16 | 75.6% it's repaired $0.81 | 16.0% it's replaced $240.00"
  expect text(tab, ".path.tone-repair li")
    == "84.0% it's repaired −$34.59 | 16.0% it's replaced $215.00"
  expect text(tab, "#paths-note").contains("below zero")
}

test "a telling symptom makes a part the best bet, until it has been tried" {
  tab = open_worked_example()
  reply(tab, "Is water left in the drum?", "Yes")
  expect text(tab, "#advice") == "Try a new drain pump"
  expect text(tab, ".best .steps")
    == "Fit the $55 part yourself. If that fails, call the technician."
  expect text(tab, "#worth strong") == "Is a diagnosis worth $89? Only if the part fails."

  tab.click("I tried it, and it didn't help")
  expect text(tab, ".path h3") == "Replace it now | Pay for a diagnosis"
  expect tab.texts(css(".odds .fault"))[0] == "Control board"
  expect text(tab, "#paths-note").contains("A new drain pump didn't help")

  tab.type(tried_field, "None yet")
  expect text(tab, "#advice") == "Try a new drain pump"
}

test "with a dear technician, the plan after a failed part is to replace" {
  tab = open_worked_example()
  tab.type(fee_field, "900")
  expect text(tab, ".best .steps")
    == "Fit the $25 part yourself. If that fails, replace the machine."
  expect text(tab, ".best .cost") == "$117.05"  // That's 25 + 126 − 0.084 × 404.16.
}

test "a path's bar is split by the chances of its endings" {
  tab = open_worked_example()
  expect tab.attribute(css(".best .bar .tone-repair"), "style") == "flex-grow: 840;"
  expect tab.attribute(css(".best .bar .tone-replace"), "style") == "flex-grow: 160;"
}

test "for a handy owner, a diagnosis can end in fitting the part that it names" {
  tab = open_tab("/")
  expect text(tab, ".path .cost") == "$693.83 | $577.90 | $565.50"
  tab.click("I'm handy")
  expect text(tab, ".path h3") == "Replace it now | Try a new drive belt | Pay for a diagnosis"
  expect text(tab, ".path .cost") == "$693.83 | $567.32 | $556.00"
  expect text(tab, "#advice") == "Pay for a diagnosis"

  // The three easy faults are 48% of all, and their parts average $44.58. She fixes nine in ten.
  expect text(tab, ".best li")
    == "43.2% you fix it $414.11 | 40.8% it's repaired $617.28 | 16.0% it's replaced $782.83"
  expect text(tab, ".timeline .legend strong") == "$693.83 | $567.32 | $556.00"
}
