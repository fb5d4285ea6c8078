import test_tabs
import ./steps {
  credit_switch, open_with_finding, open_with_prices, open_worked_example, other_field, quote_field,
  text,
}

with test_tabs

test "the working adds up to the limit" {
  tab = open_worked_example()
  expect text(tab, ".ledger td:nth-child(2)") == "$0.00 | $81.84 | −$360.00 | −$278.16"
  expect text(tab, ".ledger td:nth-child(3)") == "$720.00 | $66.00 | −$660.00 | $126.00"
  expect text(tab, "#life").contains("about 7.0 more years, or anywhere from 3.5 to 10.5.")
  expect text(tab, "#life").ends_with("A new one lasts about 12 years, or from 6.0 to 18.0.")
  expect text(tab, "#power") == "It runs on $81.84 a year, and a new one on $66."
  expect text(tab, "#rival") == "Replacing sets the limit."
  expect text(tab, "#saving")
    == "So keeping it saves $404.16, which is what a repair is worth. The $89 credit makes that a quote of $493.16."

  tab.click(credit_switch)
  expect text(tab, "#saving") == "So keeping it saves $404.16, which is what a repair is worth."
}

test "the working says why there's no limit" {
  tab = open_worked_example()
  tab.type("Age", "25")
  tab.type("You expect to stay", "5")

  // Its last year is worth $60, and wastes $66 of electricity.
  expect text(tab, "#saving") == "So keeping it costs $6.00 more, before any repair."
  expect text(tab, "#rival") == "Replacing beats any quote."
}

test "the working adds up to a limit that fitting sets" {
  tab = open_with_finding("Drive belt")
  expect text(tab, "#rival")
    == "Fitting the drive belt yourself sets the limit. It costs $350.53, which is less than replacing. "
      + "That's $25.00 for the part, $280.53 for the years after, and $45.00 for a 30% risk of paying $150.00 more."
  expect text(tab, "#saving")
    == "So not having to fit it saves $70.00, which is what a repair is worth. The $89 credit makes that a quote of $159.00."

  // The risk is $34.035, and the loss is now that of replacing.
  tab.type("Age", "10")
  tab.click(credit_switch)
  expect text(tab, "#rival")
    .ends_with("$580.38 for the years after, and $34.04 for a 30% risk of paying $113.45 more.")
  expect text(tab, "#saving strong, #limit") == "$59.04 | $59.04"
}

test "the working says when replacing sets the limit although she could fit the part" {
  tab = open_with_finding("Drive belt")
  tab.type("Age", "12")
  expect text(tab, "#rival")
    == "Replacing sets the limit. Fitting the drive belt yourself is no cheaper, at $704.61."
  expect text(tab, "#saving").starts_with("So keeping it saves $20.31,")
}

test "the working says when the other repairer sets the limit, even without a quote" {
  tab = open_with_prices("Motor", "350", :no_credit)
  tab.type(quote_field, each("480", ""))
  expect text(tab, "#rival")
    == "The other repairer sets the limit. That's $350.00 for the job and $280.53 for the years after, which is no more than replacing."
  tab.click(credit_switch)
  expect text(tab, "#saving")
    == "So not having to go there saves $350.00, which is what a repair is worth. The $89 credit makes that a quote of $439.00."

  tab.type(other_field, "413.30")
  expect text(tab, "#rival strong") == "The other repairer sets the limit."
  tab.type(other_field, "413.31")
  expect text(tab, "#rival, #saving strong") == "Replacing sets the limit. | $413.30"
  tab.type("Age", "20")
  tab.type(other_field, "0")
  expect text(tab, "#rival") == "Replacing beats any quote."
}

test "the other repairer sets the limit only if fitting is no cheaper" {
  tab = open_with_prices("Drive belt", "70", :no_credit)
  expect text(tab, "#rival").ends_with("no more than replacing or fitting the drive belt yourself.")
  tab.type(other_field, "70.01")
  expect text(tab, "#rival strong, #saving strong")
    == "Fitting the drive belt yourself sets the limit. | $70.00"
}
