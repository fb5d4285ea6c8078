// Fitting the part that the technician found: what it costs, and how the page weighs it.
import test_tabs { BrowserTab, css, open_tab }
import ./samples { own_part }
import ./steps {
  after_visit, before_visit, credit_switch, fee_field, finding_field, fitted_button, no_finding,
  open_with_finding, other_field, part_field, quote_field, text, tried_field,
}

test "a part that doesn't help leads to the cheaper of its later bill and replacing" {
  futures = Futures { keep: 400_00, replace: 700_00 }
  (later_bill, fallback, cost) =
    each((150_00, Fate.repair, 470_00), (300_00, :repair, 515_00), (900_00, :replace, 515_00))
  fitting = Fitting(own_part(25_00, later_bill), 70, futures)
  expect fitting.fallback == fallback and fitting.cost == cost
}

test "half a cent goes up, even below zero" {
  expect Fitting(own_part(0, 5), 70, Futures { keep: 100, replace: 900 }).cost == 102
  expect Fitting(own_part(0, 5), 70, Futures { keep: -100, replace: 900 }).cost == -98
  expect Fitting(own_part(0, 4), 90, Futures { keep: 100, replace: 900 }).cost == 100
}

test "an easy fault that's named gives a third card, and lowers the limit at once" with test_tabs {
  tab = open_with_finding("Drive belt")
  expect text(tab, "#advice, #limit, .cost") == "That depends on the quote | $159.00"

  tab.type(quote_field, "480")
  expect text(tab, ".path h3") == "Accept the quote | Replace it now | Fit the drive belt yourself"
  expect text(tab, ".cost") == "$671.53 | $693.83 | $350.53"
  expect text(tab, "#advice, .best h3")
    == "Fit the drive belt yourself | Fit the drive belt yourself"
  expect text(tab, ".best .steps")
    == "Fit the $25 part yourself. If that fails, pay the usual $150 bill, with no warranty or credit."
  expect text(tab, ".best li") == "70.0% you fix it $305.53 | 30.0% it's repaired $455.53"

  tab.type(quote_field, "159.00")
  expect text(tab, "#advice") == "Accept the quote"
  tab.type(quote_field, "159.01")
  expect text(tab, "#advice") == "Fit the drive belt yourself"
}

test "an older washer is replaced if the belt doesn't help, whatever the fee was" with test_tabs {
  tab = open_with_finding("Drive belt")
  tab.type("Age", "10")
  tab.click(credit_switch)
  tab.type(quote_field, "150")
  for fee in ["89", "300"] {
    tab.type(fee_field, fee)
    expect text(tab, "#advice, #limit") == "Fit the drive belt yourself | $59.04"
    expect text(tab, ".cost") == "$730.38 | $693.83 | $639.42"
    expect text(tab, ".best .steps").ends_with("If that fails, replace the machine.")
    expect text(tab, ".best li") == "70.0% you fix it $605.38 | 30.0% it's replaced $718.83"
  }

  tab.type("Age", "12")
  expect text(tab, "#advice, #limit, .tone-part .cost") == "Replace it now | $20.31 | $704.61"
}

test "there's no third card unless it's an easy part that she would fit, and hasn't tried"
    with test_tabs {
  (found, skill, tried) = each(
    ("Motor", "With a video", "None yet"),
    (no_finding, "With a video", "None yet"),
    ("Drive belt", "Rather not", "None yet"),
    ("Drive belt", "With a video", "Drive belt"),
  )
  tab = open_with_finding(no_finding)
  tab.click(skill)
  tab.type(tried_field, tried)
  tab.type(finding_field, found)
  tab.type(quote_field, "480")
  expect text(tab, "#advice, #limit, .cost") == "Accept the quote | $502.30 | $671.53 | $693.83"
}

test "having tried another part is no bar to fitting the one that was found" with test_tabs {
  tab = open_with_finding("Drive belt")
  tab.type(tried_field, "Drain pump")
  tab.type(quote_field, "480")
  expect text(tab, "#limit, .cost") == "$159.00 | $671.53 | $693.83 | $350.53"
}

test "while a warranty runs, both cards for a part say that fitting voids it" with test_tabs {
  tab = open_with_finding("Drive belt")
  tab.type(quote_field, "125")
  expect text(tab, ".voids") == ""
  tab.click("Parts only")
  tab.click("I'm handy")
  expect text(tab, "#advice, #limit") == "Accept the quote | $129.00"
  expect text(tab, ".cost") == "$316.53 | $693.83 | $320.53"
  expect text(tab, "#usual").starts_with("The quote is just the usual bill")
  expect text(tab, ".path.tone-part .voids") == "Fitting it yourself voids the warranty."

  tab.click(before_visit)
  expect text(tab, ".path.tone-part .voids") == "Fitting it yourself voids the warranty."
  expect tab.count(css(".voids")) == 1

  // An earlier part has voided it already.
  tab.click(after_visit)
  tab.type(tried_field, "Drain pump")
  expect tab.count(css(".path")) == 3 and text(tab, ".voids") == ""
}

test "the part's real price sets the cost of fitting, until the finding changes" with test_tabs {
  tab = open_with_finding("Drive belt")
  expect tab.value(part_field) == "25"
  tab.type(quote_field, "600")
  for (price, stated) in [
    ("60", "Fit the drive belt yourself | $204.50 | $396.03"),
    ("289.30", "Fit the drive belt yourself | $502.29 | $693.82"),
    ("289.31", "Replace it now | $502.30 | $693.83"),
  ] {
    tab.type(part_field, price)
    expect text(tab, "#advice, #limit, .tone-part .cost") == stated
  }

  tab.type(finding_field, "Drain pump")
  expect tab.value(part_field) == "55"
  expect text(tab, "#limit, .tone-part .cost") == "$199.50 | $391.03"
  tab.type(finding_field, "Drive belt")
  expect tab.value(part_field) == "25"
}

test "a dearer part raises the bill after a failed fitting, and a cheaper one doesn't lower it"
    with test_tabs {
  tab = open_with_finding("Drain pump")
  tab.type(quote_field, "480")
  terms = "with no warranty or credit."
  for (price, stated, fallback) in [
    ("300", "Accept the quote | $502.30 | $704.52", "replace the machine."),
    ("283.31", "Accept the quote | $496.30 | $687.83", "replace the machine."),
    ("283.30", "Accept the quote | $496.29 | $687.82", "pay a bill of $413.30, {terms}"),
    ("100", "Fit the drain pump yourself | $258.00 | $449.53", "pay a bill of $230, {terms}"),
    ("55", "Fit the drain pump yourself | $199.50 | $391.03", "pay the usual $185 bill, {terms}"),
    ("40", "Fit the drain pump yourself | $184.50 | $376.03", "pay the usual $185 bill, {terms}"),
  ] {
    tab.type(part_field, price)
    expect text(tab, "#advice, #limit, .tone-part .cost") == stated
    expect text(tab, ".tone-part .steps")
      == "Fit the ${price} part yourself. If that fails, {fallback}"
    expect text(tab, ".tone-repair .cost") == "$671.53"

    // The usual bill is still the table's.
    expect text(tab, "#usual")
      == "The quote is $295.00 over the usual bill for the drain pump, which is $185."
    expect text(tab, ".odds tbody tr:first-child > :nth-child(3)") == "$185"
  }
}

test "a part's price that can't be read isn't used, and goes with its finding" with test_tabs {
  tab = open_with_finding("Drive belt")
  tab.type(part_field, "60")
  tab.reload()
  tab.type(part_field, each("6o", "", "100,000"))
  expect text(tab, "#limit") == "$204.50"
  expect text(tab, ".money small")
    == "Type an amount such as 89.50, up to $99,999.99. Still using $60."

  tab.type(finding_field, "Door lock")
  expect tab.value(part_field) == "45" and text(tab, ".money small") == ""
  tab.type(finding_field, "Motor")
  expect not tab.is_visible(part_field)
}

// A handy owner's fridge, with a part that's dearer than the table's and two prices for the job.
fn open_fridge_with_gasket() -> BrowserTab {
  tab = open_tab("/")
  tab.click("Fridge")
  tab.click("I'm handy")
  tab.click(after_visit)
  tab.type(finding_field, "Door gasket")
  tab.type(part_field, "120")
  tab.type(quote_field, "300")
  tab.type(other_field, "200")
  tab
}

test "fitting a dear part can beat both repairers" with test_tabs {
  tab = open_fridge_with_gasket()
  expect text(tab, ".cost") == "$609.39 | $1,382.00 | $541.89 | $598.39"
  expect text(tab, "#advice, #limit") == "Fit the door gasket yourself | $232.50"
  expect text(tab, ".best .steps")
    == "Fit the $120 part yourself. If that fails, pay a bill of $235, with no warranty or credit."
  expect text(tab, ".path.tone-replace p")
    == "That's a $1,400 machine and the years after, less what you get back."
  expect text(tab, "#sunk")
    == "The $89 you paid counts only because it comes off the bill, so give the quote before it does."
}

test "taking back a tried part brings back its price, but not the quotes or the credit"
    with test_tabs {
  tab = open_fridge_with_gasket()
  tab.click(fitted_button)
  expect not tab.is_visible(part_field) and text(tab, "#limit") == "$983.61"

  tab.type(tried_field, "None yet")
  expect [part_field, quote_field, other_field].map(it => tab.value(it)) == ["120", "", ""]
  expect not tab.is_checked(credit_switch) and text(tab, "#limit") == "$143.50"
}
